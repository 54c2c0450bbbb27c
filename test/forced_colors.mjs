#!/usr/bin/env node
// In a high-contrast theme, dark or light, the board has to tell all that it usually does.
import assert from "node:assert/strict";
import { canSee, faintWords } from "./lib/pixels.mjs";
import { withTab } from "./lib/tab.mjs";

const card = (number) => `[aria-label="Burn ${number}"][aria-disabled=false]`;
const faults = [];

await withTab(async (tab) => {
  const texts = (selector) =>
    tab.run((it) => [...document.querySelectorAll(it)].map((each) => each.textContent), selector);

  async function burn(...numbers) {
    for (const number of numbers) await tab.click(card(number));
    await tab.waitFor(".burner[aria-disabled=false], .verdict");
  }

  // Every word has to be readable. Each sign is a selector for a drawing, or a selector and a class
  // that tells the player something about it.
  async function check(title, ...signs) {
    for (const theme of ["dark", "light"]) {
      await tab.forceColors(theme);
      const shown = await tab.screenshot();
      const missed = await faintWords(tab, shown);
      for (const sign of signs) if (!(await canSee(tab, shown, ...sign))) missed.push(sign.join("."));
      if (missed.length > 0) faults.push(`${title}, ${theme}: ${missed.join(" | ")}`);
    }
  }

  await tab.visit("?wedding=1");
  await tab.focus(card(4));
  assert.deepEqual(await texts(".pair, .step, .amount"), ["4", "4", "+4", "2", "6"]);
  await check("a preview", [card(2), "pair"], [card(6), "pair"], [".burner", "raised"], [".path"],
    ["#landing path"], ["#balloon"], ["#marquee"], ["#couple"], ["#band"], ["#cake"]);

  await burn(4, 6);
  assert.deepEqual(await texts(".pair"), ["2"]);
  await tab.click(".ledge button");
  await check("a hint", [card(2), "pair"], [".burner", "gone"], [".burner", "hinted"]);

  await tab.visit("?wedding=39&height=7");
  await tab.focus(card(3));
  await check("a refused start", [".threat path"]);

  await tab.visit("?wedding=31");
  await burn(6, 6, 2);
  await tab.focus(card(5));
  await check("a crash ahead", [".step", "red"], [".sign"], [".strike"], [".held", "dropping"]);

  await burn(5);
  await check("a crash", ["#aftermath"], [".verdict button", "main"]);

  const slates = [["the list", [".weddings button", "main"]], ["the album"], ["Rules"]];
  for (const [place, [title, ...signs]] of slates.entries()) {
    await tab.click(`header button:nth-child(${place + 1})`);
    await tab.waitFor("dialog[open]");
    await tab.focus("dialog .top button");
    await check(title, ...signs);
    await tab.click("dialog .top button");
  }
});

assert.deepEqual(faults, []);
