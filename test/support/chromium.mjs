// Opens the built site in Chromium, for what Stet's page tests can't do: turn on forced colors, read
// the pixels that reach the screen, refuse the clipboard, serve the site from a folder, meet the
// browser's limit on changes of address with a burst of clicks, and watch a held row in real time.
import assert from "node:assert/strict";
import { spawn } from "node:child_process";
import { once } from "node:events";
import { mkdtemp, readFile, rm } from "node:fs/promises";
import { createServer } from "node:http";
import { tmpdir } from "node:os";
import { extname, join } from "node:path";
import { setTimeout as sleep } from "node:timers/promises";
import { decodePng } from "./pixels.mjs";

const types = { ".html": "text/html", ".js": "text/javascript", ".css": "text/css", ".svg": "image/svg+xml" };

// The site is served at the top, and again in /class/.
async function serve(folder) {
  const server = createServer(async (request, response) => {
    const path = new URL(request.url, "http://site").pathname.replace(/^\/class\//, "/").replace(/\/$/, "/index.html");
    const body = await readFile(join(folder, path)).catch(() => null);
    response.writeHead(body ? 200 : 404, { "content-type": types[extname(path)] ?? "text/plain" }).end(body);
  });
  await once(server.listen(0, "127.0.0.1"), "listening");
  return server;
}

// Returns a function that calls a method of the DevTools protocol, over Chromium's pipes.
function connect(chromium) {
  const waiting = new Map();
  let count = 0, unread = "";
  chromium.stdio[4].setEncoding("utf8").on("data", text => {
    const messages = (unread + text).split("\0");
    unread = messages.pop();
    for (const message of messages.map(JSON.parse)) waiting.get(message.id)?.(message);
  });

  return (method, params, sessionId) => new Promise((resolve, reject) => {
    waiting.set(++count, ({ result, error }) => error ? reject(new Error(`${method}: ${error.message}`)) : resolve(result));
    chromium.stdio[3].write(JSON.stringify({ id: count, method, params, sessionId }) + "\0");
  });
}

function tabOf(send, origin) {
  async function run(code, ...args) {
    const expression = `(${code})(...${JSON.stringify(args)})`;
    const reply = await send("Runtime.evaluate", { expression, awaitPromise: true, returnByValue: true });
    if (reply.exceptionDetails) throw new Error(reply.exceptionDetails.exception.description);
    return reply.result.value;
  }

  // Waits up to 20 seconds for the page to give this answer.
  async function waitFor(question, answer) {
    for (let tries = 0; tries < 400 && await run(question) !== answer; tries++) await sleep(50);
  }

  return {
    origin,
    send,
    run,
    waitFor,

    async expectSoon(question, expected) {
      await waitFor(question, expected);
      assert.equal(await run(question), expected);
    },

    // The window is taller than the essay, so that one picture has all of it.
    async visit(address, width = 1200, height = 8000) {
      await send("Emulation.setDeviceMetricsOverride", { width, height, deviceScaleFactor: 1, mobile: false });
      await send("Page.navigate", { url: origin + address });
      while (!await run(() => document.querySelector("#board") !== null));
    },

    setColors: (scheme, isForced) => send("Emulation.setEmulatedMedia", {
      features: [
        { name: "prefers-color-scheme", value: scheme },
        { name: "forced-colors", value: isForced ? "active" : "none" },
        { name: "prefers-reduced-motion", value: "reduce" },
      ],
    }),

    click: selector => run(selector => document.querySelector(selector).click(), selector),

    // Clicks each in turn, as fast as the page can take them.
    burst: selectors => run(async selectors => {
      for (const selector of selectors) {
        document.querySelector(selector).click();
        await new Promise(resolve => setTimeout(resolve));
      }
    }, selectors),

    boxes: selector => run(
      selector => [...document.querySelectorAll(selector)].map(element => element.getBoundingClientRect().toJSON()),
      selector,
    ),

    async picture() {
      const { data } = await send("Page.captureScreenshot", { optimizeForSpeed: true });
      return decodePng(Buffer.from(data, "base64"));
    },
  };
}

export async function withTab(site, steps) {
  const server = await serve(site), profile = await mkdtemp(join(tmpdir(), "chromium-"));
  const chromium = spawn(
    process.env.CHROME ?? process.env.CHROME_PATH ?? "chromium",
    ["--headless", "--no-sandbox", "--hide-scrollbars", "--remote-debugging-pipe", `--user-data-dir=${profile}`],
    { stdio: ["ignore", "ignore", "ignore", "pipe", "pipe"], timeout: 300_000 },
  );
  const call = connect(chromium), ended = once(chromium, "close");

  try {
    const session = (async () => {
      const { targetId } = await call("Target.createTarget", { url: "about:blank" });
      const { sessionId } = await call("Target.attachToTarget", { targetId, flatten: true });
      await steps(tabOf((method, params) => call(method, params, sessionId), `http://127.0.0.1:${server.address().port}`));
    })();
    await Promise.race([session, ended.then(() => { throw new Error("Chromium ended before the test did"); })]);
  } finally {
    server.close();
    chromium.kill();
    await ended;
    await rm(profile, { recursive: true, force: true, maxRetries: 5 });
  }
}
