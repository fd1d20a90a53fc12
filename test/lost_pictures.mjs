#!/usr/bin/env node
// The pictures come back after the browser restarts its graphics. A page test can't make a browser
// lose its canvases, so this serves the built site to a Chromium of its own, and crashes that one's
// GPU process.
import assert from "node:assert/strict";
import { spawn } from "node:child_process";
import { once } from "node:events";
import fs from "node:fs";
import http from "node:http";
import os from "node:os";
import path from "node:path";
import { setTimeout as sleep } from "node:timers/promises";

const types = { ".html": "text/html", ".js": "text/javascript", ".css": "text/css" };
const server = http.createServer((request, response) => {
  const { pathname } = new URL(request.url, "http://site");
  const file = path.join(process.env.SITE, pathname === "/" ? "index.html" : pathname);
  fs.readFile(file, (error, body) => {
    response.writeHead(error ? 404 : 200, { "content-type": types[path.extname(file)] ?? "" });
    response.end(body);
  });
});
await once(server.listen(0, "127.0.0.1"), "listening");

// Only an accelerated canvas can be lost. SwiftShader stands in for a GPU.
const profile = fs.mkdtempSync(path.join(os.tmpdir(), "lost-pictures-"));
const chromium = spawn(
  process.env.CHROME_PATH ?? process.env.CHROME ?? "chromium",
  [
    "--headless", "--remote-debugging-pipe", `--user-data-dir=${profile}`,
    "--enable-gpu", "--ignore-gpu-blocklist", "--use-angle=swiftshader",
    "--window-size=1280,900", "--force-prefers-reduced-motion",
    ...(process.getuid() === 0 ? ["--no-sandbox"] : []), // Chromium has no sandbox for root.
  ],
  { stdio: ["ignore", "ignore", "ignore", "pipe", "pipe"], timeout: 240_000 },
);
const exited = once(chromium, "exit");

// The DevTools protocol, whose messages each end with a zero byte.
const waiting = [];
let unread = "";
chromium.stdio[4].setEncoding("utf8").on("data", text => {
  const messages = (unread + text).split("\0");
  unread = messages.pop();
  for (const message of messages.map(it => JSON.parse(it))) waiting[message.id]?.(message);
});

async function send(method, params, sessionId) {
  const reply = await Promise.race([
    new Promise(resolve => {
      const id = waiting.push(resolve) - 1;
      chromium.stdio[3].write(JSON.stringify({ id, method, params, sessionId }) + "\0");
    }),
    exited.then(() => ({ error: "Chromium has gone" })),
  ]);
  assert.ifError(reply.error ?? reply.result.exceptionDetails);
  return reply.result;
}

async function eventually(what, holds) {
  const deadline = Date.now() + 30_000;
  while (!(await holds())) {
    assert(Date.now() < deadline, `It never came true that ${what}.`);
    await sleep(200);
  }
}

// This runs in the page. It gives a canvas's colors as they'd show over black.
function colorsOf(canvas) {
  const { width, height } = canvas;
  const options = { alpha: false, willReadFrequently: true };
  const pen = new OffscreenCanvas(width, height).getContext("2d", options);
  pen.drawImage(canvas, 0, 0);
  return pen.getImageData(0, 0, width, height).data;
}

async function open(address) {
  const url = `http://127.0.0.1:${server.address().port}${address}`;
  const { targetId } = await send("Target.createTarget", { url: "about:blank", newWindow: true });
  const { sessionId } = await send("Target.attachToTarget", { targetId, flatten: true });
  await send("Page.navigate", { url }, sessionId);
  const run = async expression => {
    const params = { expression, awaitPromise: true, returnByValue: true };
    return (await send("Runtime.evaluate", params, sessionId)).result.value;
  };
  const all = (selector, what) => run(`[...document.querySelectorAll('${selector}')].map(${what})`);
  await eventually(`${address} opened`, () => run(`!!document.querySelector(".top")`));
  await run(`restored = 0; addEventListener("contextrestored", () => restored++, true)`);
  return {
    address,
    restored: () => run("restored"),
    click: selector => all(selector, "it => it.click()"),
    films: () => all(".film", "it => it.textContent"),
    press: key => send("Input.dispatchKeyEvent", { type: "keyDown", key }, sessionId),
    async rememberPictures() {
      for (let i = 0; i < 5; i++) await run("new Promise(requestAnimationFrame)");
      return (await all("canvas", `it => (it.was = (${colorsOf})(it)).length`)).length;
    },

    // Chromium smooths some edges a little differently the first time that it paints a canvas.
    async hasSamePictures() {
      const isSame = `it => (${colorsOf})(it).every((now, i) => Math.abs(now - it.was[i]) <= 48)`;
      return (await all("canvas", isSame)).every(Boolean);
    },
  };
}

async function expectPicturesToComeBack(tabs) {
  for (const tab of tabs) assert(await tab.rememberPictures() > 0, `${tab.address} is empty.`);
  await send("Browser.crashGpuProcess");
  for (const tab of tabs) {
    await eventually(`${tab.address} had its canvases restored`, tab.restored);
    await eventually(`${tab.address} had its pictures back`, tab.hasSamePictures);
  }
}

try {
  const boat = await open("/?morning=2");
  await boat.press("ArrowRight");
  assert.equal(await boat.rememberPictures(), 8);

  // Between them, the other screens have every other kind of picture.
  const heart = await open("/?morning=1");
  for (let i = 0; i < 4; i++) await heart.press("ArrowRight");
  await heart.click("#patch-A");
  const street = await open("/?view=street");
  const workshop = await open("/?view=workshop");
  await workshop.click(`[aria-label="How it works"]`);
  const link = fs.readFileSync("site/src/sent_links/spare_heart.txt", "utf8").trim();
  const received = await open(`/?sign=${link}`);

  await expectPicturesToComeBack([boat, heart, street, workshop, received]);

  assert.equal((await boat.films())[3], "Hull 4 grain 150°");
  await boat.click(`[aria-label="Undo"]`);
  await eventually("Undo worked", async () => (await boat.films())[3] === "Hull 4 grain 135°");
} finally {
  chromium.kill();
  await exited;
  server.close();
  fs.rmSync(profile, { recursive: true, force: true, maxRetries: 10 });
}
