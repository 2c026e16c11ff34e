#!/usr/bin/env node
// Draws on the built page in a Chromium whose scrollbars take up room, which a page test's don't.
import assert from "node:assert/strict";
import { spawn } from "node:child_process";
import { once } from "node:events";
import { mkdtempSync, readFileSync, rmSync } from "node:fs";
import { createServer } from "node:http";
import { tmpdir } from "node:os";
import { extname, join } from "node:path";

const types = { ".html": "text/html", ".js": "text/javascript", ".css": "text/css" };
const server = createServer((request, response) => {
  const path = new URL(request.url, origin).pathname.replace(/\/$/, "/index.html");
  try {
    const body = readFileSync(join(process.env.SITE, path));
    response.writeHead(200, { "content-type": types[extname(path)] ?? "text/plain" }).end(body);
  } catch {
    response.writeHead(404).end();
  }
}).listen(0, "127.0.0.1");
await once(server, "listening");
const origin = `http://127.0.0.1:${server.address().port}`;

// As in the page tests, Chromium keeps its sandbox unless whoever runs this has asked otherwise.
const sandboxFlags = process.env.STET_NO_BROWSER_SANDBOX === "1" ? ["--no-sandbox"] : [];
const profile = mkdtempSync(join(tmpdir(), "scrollbars-"));
const chromium = spawn(
  process.env.CHROME_PATH ?? "chromium",
  ["--headless", ...sandboxFlags, "--remote-debugging-pipe", `--user-data-dir=${profile}`],
  { stdio: ["ignore", "ignore", "ignore", "pipe", "pipe"] },
);

// If Chromium quits, its pipes break, and this is the answer to any call that's waiting.
const quit = once(chromium, "exit").then(() => ({
  error: new Error("Chromium quit. As root, it only starts with STET_NO_BROWSER_SANDBOX=1."),
}));
for (const pipe of chromium.stdio.slice(3)) pipe.on("error", () => {});

// The DevTools protocol's messages are JSON, and each ends with a zero byte.
const waiting = [];
let unread = "";
chromium.stdio[4].setEncoding("utf8").on("data", (text) => {
  const messages = (unread + text).split("\0");
  unread = messages.pop();
  for (const reply of messages.map((message) => JSON.parse(message))) waiting[reply.id]?.(reply);
});

async function call(method, params, sessionId) {
  const { result, error } = await new Promise((resolve) => {
    const id = waiting.push(resolve) - 1;
    chromium.stdio[3].write(JSON.stringify({ id, method, params, sessionId }) + "\0");
    quit.then(resolve);
  });
  assert.ifError(error);
  return result;
}

// Opens valley 1 with no save.
async function openGame(width, height) {
  const context = await call("Target.createBrowserContext");
  const { targetId } = await call("Target.createTarget", { url: "about:blank", ...context });
  const { sessionId } = await call("Target.attachToTarget", { targetId, flatten: true });
  const send = (method, params) => call(method, params, sessionId);

  // Evaluates some JavaScript once the page has drawn what it had to.
  const ask = async (code) => {
    const expression = `new Promise(requestAnimationFrame).then(() => ${code})`;
    const options = { expression, awaitPromise: true, returnByValue: true };
    return (await send("Runtime.evaluate", options)).result.value;
  };

  const device = { width, height, deviceScaleFactor: 1, mobile: false };
  await send("Emulation.setDeviceMetricsOverride", device);
  await send("Page.navigate", { url: `${origin}/?valley=1` });
  while (!(await ask(`document.querySelector("#works") != null`)));

  const frame = () => ask(`document.querySelector("#works").getBoundingClientRect().toJSON()`);
  return {
    hasScrollbar: () => ask(`document.documentElement.clientWidth < innerWidth
      && document.documentElement.scrollHeight > innerHeight`),
    text: (selector) => ask(`document.querySelector("${selector}").textContent`),

    // Drags between two cells, aiming at where they were as it began.
    async drawOnStillMap([x1, y1], [x2, y2]) {
      const before = await frame();
      const steps = 12;
      const mouse = async (type, step) => {
        const x = before.x + ((x1 + ((x2 - x1) * step) / steps + 0.5) * before.width) / 144;
        const y = before.y + ((y1 + ((y2 - y1) * step) / steps + 0.5) * before.height) / 96;
        await send("Input.dispatchMouseEvent", { type, x, y, button: "left", clickCount: 1 });
        assert.deepEqual(await frame(), before, `the map moved at ${width} by ${height}`);
      };

      await mouse("mousePressed", 0);
      for (let step = 1; step <= steps; step++) await mouse("mouseMoved", step);
      await mouse("mouseReleased", steps);
    },
  };
}

try {
  for (const [width, height] of [[1366, 768], [1280, 720], [1536, 730]]) {
    const game = await openGame(width, height);
    await game.drawOnStillMap([67, 25], [71, 29]);
    await game.drawOnStillMap([57, 64], [64, 64]);
    assert(await game.hasScrollbar());
    assert.equal(await game.text(".part-dam_b .height span"), "57 m tall, 350 m long");
    assert.equal(await game.text(".part-dam_b .price"), "$57M");
  }

  // In each of these, the page comes to need its scrollbar during a drag, and then to do without.
  for (const [width, height] of [[1366, 768], [1024, 768], [700, 1580]]) {
    const game = await openGame(width, height);
    assert(!(await game.hasScrollbar()));
    await game.drawOnStillMap([67, 25], [71, 29]);
    await game.drawOnStillMap([57, 64], [64, 64]);
    assert(await game.hasScrollbar());
    await game.drawOnStillMap([64, 64], [57, 60]);
    await game.drawOnStillMap([71, 29], [63, 25]);
    assert(!(await game.hasScrollbar()));
  }
} finally {
  await Promise.allSettled([call("Browser.close"), quit]);
  server.close();
  rmSync(profile, { recursive: true, force: true, maxRetries: 5 });
}
