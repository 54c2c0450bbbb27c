// Opens the built site in Chromium, for what Stet's own tabs can't do: force colors and read pixels.
import { spawn } from "node:child_process";
import { once } from "node:events";
import { existsSync, mkdtempSync, readFileSync, rmSync } from "node:fs";
import { createServer } from "node:http";
import { tmpdir } from "node:os";
import { extname, join } from "node:path";
import { setTimeout as sleep } from "node:timers/promises";

const types = { ".html": "text/html", ".js": "text/javascript", ".svg": "image/svg+xml" };

function serveFile(request, response) {
  const path = new URL(request.url, "http://127.0.0.1").pathname;
  const file = join(process.env.SITE, path === "/" ? "index.html" : path);
  if (!existsSync(file)) return response.writeHead(404).end();
  response.setHeader("Content-Type", types[extname(file)] ?? "application/octet-stream");
  response.end(readFileSync(file));
}

// Returns a function that sends a DevTools command, and gives its result.
function connect(chromium) {
  const waiting = new Map();
  let unread = "";
  let lastId = 0;
  chromium.stdio[4].setEncoding("utf8").on("data", (text) => {
    const messages = (unread + text).split("\0");
    unread = messages.pop();
    for (const message of messages.map((it) => JSON.parse(it))) waiting.get(message.id)?.(message);
  });

  return async (method, params, sessionId) => {
    const id = ++lastId;
    chromium.stdio[3].write(JSON.stringify({ id, method, params, sessionId }) + "\0");
    const { result, error } = await new Promise((resolve) => waiting.set(id, resolve));
    if (error) throw new Error(`${method}: ${error.message}`);
    return result;
  };
}

export async function withTab(use) {
  const server = createServer(serveFile).listen(0, "127.0.0.1");
  await once(server, "listening");

  // Chromium won't start as root with its sandbox on. It's shown only this page.
  const profile = mkdtempSync(join(tmpdir(), "cake-"));
  const flags = ["--headless", "--mute-audio", "--remote-debugging-pipe", `--user-data-dir=${profile}`];
  if (process.getuid() === 0) flags.push("--no-sandbox");
  const chromium = spawn(process.env.CHROME_PATH ?? "chromium", flags, {
    stdio: ["ignore", "ignore", "ignore", "pipe", "pipe"],
  });

  const command = connect(chromium);
  try {
    const { targetId } = await command("Target.createTarget", { url: "about:blank" });
    const { sessionId } = await command("Target.attachToTarget", { targetId, flatten: true });
    const send = (method, params) => command(method, params, sessionId);
    await send("Emulation.setFocusEmulationEnabled", { enabled: true });
    await send("Emulation.setDeviceMetricsOverride", {
      width: 1280, height: 800, deviceScaleFactor: 1.5, mobile: false,
    });

    await use(tabFor(send, `http://127.0.0.1:${server.address().port}/`));
  } finally {
    command("Browser.close");
    await once(chromium, "exit");
    server.close();
    rmSync(profile, { recursive: true, force: true, maxRetries: 10 });
  }
}

function tabFor(send, home) {
  // Calls a function in the page.
  async function run(code, ...values) {
    const expression = `(${code})(...${JSON.stringify(values)})`;
    const { result, exceptionDetails } = await send("Runtime.evaluate", {
      expression, awaitPromise: true, returnByValue: true,
    });

    if (exceptionDetails) throw new Error(exceptionDetails.exception.description);
    return result.value;
  }

  async function waitFor(selector) {
    for (let tries = 0; tries < 600; tries++) {
      if (await run((it) => document.querySelector(it) !== null, selector)) return;
      await sleep(50);
    }

    throw new Error(`${selector} never appeared`);
  }

  async function act(selector, method) {
    await waitFor(selector);
    await run((it, name) => document.querySelector(it)[name](), selector, method);
  }

  return {
    run,
    waitFor,
    click: (selector) => act(selector, "click"),
    focus: (selector) => act(selector, "focus"),
    screenshot: async () => (await send("Page.captureScreenshot", { optimizeForSpeed: true })).data,

    async visit(query) {
      await send("Page.navigate", { url: home + query });
      await waitFor(".scene");
      await run(async () => void (await document.fonts.load("1em Chalk")));
    },

    // The theme is "dark" or "light". Nothing moves, so two pictures can be compared.
    forceColors: (theme) => send("Emulation.setEmulatedMedia", {
      features: [
        { name: "forced-colors", value: "active" },
        { name: "prefers-color-scheme", value: theme },
        { name: "prefers-reduced-motion", value: "reduce" },
      ],
    }),
  };
}
