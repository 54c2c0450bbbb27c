#!/usr/bin/env node
// In a high-contrast theme, dark or light, the board has to tell all that it usually does.
import assert from "node:assert/strict";
import { faintWords, isMarked } from "./lib/pixels.mjs";
import { withTab } from "./lib/tab.mjs";

const card = (number) => `[aria-label="Burn ${number}"][aria-disabled=false]`;
const faults = [];

await withTab(async (tab) => {
  const texts = (selector) =>
    tab.run((it) => [...document.querySelectorAll(it)].map((each) => each.textContent), selector);

  async function burn(...numbers) {
    for (const number of numbers) await tab.click(card(number));
    await tab.waitFor(".burner[aria-disabled=false], .verdict");
  }

  // Each mark is a selector, and a class that tells the player something about what it matches.
  async function check(title, marks) {
    for (const theme of ["dark", "light"]) {
      await tab.forceColors(theme);
      const faint = await faintWords(tab, ".scene, header");
      if (faint.length > 0) faults.push(`${title}, ${theme}: can't read ${faint.join(" | ")}`);
      for (const [selector, mark] of marks) {
        if (!(await isMarked(tab, selector, mark))) faults.push(`${title}, ${theme}: can't see ${mark}`);
      }
    }
  }

  await tab.visit("?wedding=1");
  await tab.focus(card(4));
  assert.deepEqual(await texts(".pair, .step, .amount"), ["4", "4", "+4", "2", "6"]);
  await check("a preview", [[card(2), "pair"], [card(6), "pair"]]);

  await burn(4, 6);
  assert.deepEqual(await texts(".pair"), ["2"]);
  await check("a broken pair", [[card(2), "pair"]]);
});

assert.deepEqual(faults, []);
