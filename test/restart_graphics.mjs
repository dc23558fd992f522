#!/usr/bin/env node
// Restarts Chromium's GPU process under the built site, as a driver's reset does, and checks that
// the whole picture comes back. A page test has no step for that, so this speaks DevTools itself.
import assert from "node:assert/strict";
import { spawn, spawnSync } from "node:child_process";
import fs from "node:fs";
import http from "node:http";
import os from "node:os";
import path from "node:path";
import { setTimeout as sleep } from "node:timers/promises";

const { SITE, SKIP_FILE, CHROME, CHROME_PATH } = process.env;

function skip(reason) {
  fs.writeFileSync(SKIP_FILE, reason);
  process.exit(0);
}

const program = [CHROME, CHROME_PATH, "chromium", "chromium-browser", "google-chrome"]
  .find(name => name && spawnSync(name, ["--version"]).status === 0) ?? skip("There's no Chromium.");

const types = { ".html": "text/html", ".js": "text/javascript", ".css": "text/css" };
const server = http.createServer((request, response) => {
  const file = path.join(SITE, request.url === "/" ? "index.html" : request.url);
  if (!fs.existsSync(file)) return response.writeHead(404).end();
  response.writeHead(200, { "content-type": types[path.extname(file)] ?? "text/plain" });
  response.end(fs.readFileSync(file));
}).listen(0, "127.0.0.1");

// The GPU is drawn in software, but the canvases are on it, and are lost with it.
const profile = fs.mkdtempSync(path.join(os.tmpdir(), "paving-"));
const chromium = spawn(program, [
  "--headless", "--remote-debugging-pipe", `--user-data-dir=${profile}`, "--mute-audio",
  "--use-gl=angle", "--use-angle=swiftshader", "--enable-unsafe-swiftshader",
  "--ignore-gpu-blocklist", "--enable-gpu-rasterization",
  ...(process.getuid?.() === 0 ? ["--no-sandbox"] : []),
], { stdio: ["ignore", "ignore", "ignore", "pipe", "pipe"] });
const closed = new Promise(resolve => chromium.on("close", resolve));

const waiting = new Map();
let sent = 0, unread = "", sessionId;
chromium.stdio[4].setEncoding("utf8").on("data", text => {
  const messages = (unread + text).split("\0");
  unread = messages.pop();
  for (const message of messages.map(json => JSON.parse(json))) waiting.get(message.id)?.(message);
});

async function send(method, params = {}) {
  const id = ++sent, session = method.startsWith("Browser.") ? undefined : sessionId;
  chromium.stdio[3].write(JSON.stringify({ id, method, params, sessionId: session }) + "\0");
  const { result, error } = await new Promise(resolve => waiting.set(id, resolve));
  assert(!error && !result.exceptionDetails, `${method}: ${JSON.stringify(error ?? result)}`);
  return result;
}

async function inPage(code, ...values) {
  const expression = `(${code})(...${JSON.stringify(values)})`;
  const reply = await send("Runtime.evaluate", { expression, awaitPromise: true, returnByValue: true });
  return reply.result.value;
}

async function until(what, condition, ...values) {
  const deadline = Date.now() + 30_000;
  while (!await inPage(condition, ...values)) {
    assert(Date.now() < deadline, `gave up waiting until ${what}`);
    await sleep(50);
  }
}

// The page gets frames only from here, so that its pictures can be compared. Each is a tenth of a
// second after the last, but for one at the end in which no time passes.
const pass = tenths => inPage(async tenths => {
  for (let i = 0; i <= tenths; i++) {
    if (i < tenths) window.clock += 100;
    for (const draw of window.wanted.splice(0)) draw(window.clock);
    await new Promise(resolve => window.realFrame(resolve));
  }
}, tenths);

function takeOverFrames() {
  Object.assign(window, { clock: 0, wanted: [], realFrame: requestAnimationFrame });
  window.requestAnimationFrame = draw => window.wanted.push(draw);
}

// This hears of every canvas that the page paints on, whether or not it's in the document.
function trackCanvases() {
  const getContext = HTMLCanvasElement.prototype.getContext;
  window.canvases = new Set();
  HTMLCanvasElement.prototype.getContext = function (...options) {
    window.canvases.add(this);
    return getContext.apply(this, options);
  };
}

async function press(key) {
  for (const type of ["keyDown", "keyUp"]) await send("Input.dispatchKeyEvent", { type, key });
}

async function click(x, y) {
  for (const type of ["mousePressed", "mouseReleased"]) {
    await send("Input.dispatchMouseEvent", { type, x, y, button: "left", clickCount: 1 });
  }
}

const text = selector => inPage(selector => document.querySelector(selector).textContent, selector);

// The stage, as small blocks of color. Reading the canvases themselves would take them off the GPU.
async function picture() {
  const { data } = await send("Page.captureScreenshot", { format: "jpeg", quality: 95 });
  return inPage(async data => {
    const bytes = Uint8Array.from(atob(data), letter => letter.charCodeAt(0));
    const whole = await createImageBitmap(new Blob([bytes]));
    const height = document.querySelector(".stage").clientHeight * devicePixelRatio;
    const pen = new OffscreenCanvas(160, 80).getContext("2d", { willReadFrequently: true });
    pen.imageSmoothingQuality = "high";
    pen.drawImage(whole, 0, 0, whole.width, height, 0, 0, 160, 80);
    return [...pen.getImageData(0, 0, 160, 80).data];
  }, data);
}

async function expectPicture(before, when) {
  await pass(0);
  const wrong = (await picture()).filter((value, i) => Math.abs(value - before[i]) > 6).length;
  assert(wrong === 0, `${(100 * wrong / before.length).toFixed(2)}% of the picture is wrong ${when}`);
}

async function restartGpu() {
  await inPage(() => {
    window.restored = 0;
    for (const canvas of document.querySelectorAll("canvas")) {
      canvas.addEventListener("contextrestored", () => window.restored++, { once: true });
    }
  });
  await send("Browser.crashGpuProcess");
  await until("both canvases are given back", () => window.restored === 2);
}

// A browser keeps some canvases on its GPU and others off it, so any may be lost without the rest.
// A canvas's kind is its id, or else its width.
const kindsOfCanvas = () => inPage(() => [...new Set([...canvases].map(it => it.id || it.width))]);

// Each is blacked out, since Chromium may go on using the old picture of one that's only reset.
const wipe = kind => inPage(kind => {
  for (const canvas of [...canvases].filter(it => (it.id || it.width) === kind)) {
    canvas.dispatchEvent(new Event("contextlost"));
    canvas.getContext("2d").reset();
    canvas.getContext("2d").fillRect(0, 0, canvas.width, canvas.height);
    canvas.dispatchEvent(new Event("contextrestored"));
  }
}, kind);

async function open() {
  const { targetId } = await send("Target.createTarget", { url: "about:blank" });
  ({ sessionId } = await send("Target.attachToTarget", { targetId, flatten: true }));
  const screen = { width: 1280, height: 800, deviceScaleFactor: 2, mobile: false };
  await send("Emulation.setDeviceMetricsOverride", screen);
  await send("Page.enable");
  for (const script of [takeOverFrames, trackCanvases]) {
    await send("Page.addScriptToEvaluateOnNewDocument", { source: `(${script})()` });
  }

  await send("Page.navigate", { url: `http://127.0.0.1:${server.address().port}/` });
  await until("the page opens", () => document.querySelector("#sidewalk")?.width === 2560);
  await pass(0);
}

async function check() {
  await open();

  // A stamp at (680, 1720) washes out some sand. Then Peek is stopped halfway, where both the slabs'
  // damp corners and the heaps show.
  await click(319.66, 497.54);
  await pass(8);
  await press("3");
  await press("p");
  await pass(1);
  await sleep(1000);  // The card of dares is still moving.
  const [counts, before] = [await text(".tally"), await picture()];
  assert.match(counts, /washed out15/);

  const kinds = await kindsOfCanvas();
  assert(kinds.length > 2, "the canvases that aren't in the document were found");
  for (const kind of kinds) {
    await wipe(kind);
    await expectPicture(before, `after losing just the canvases of kind ${kind}`);
  }

  for (const when of ["after a restart", "after a second restart"]) {
    await restartGpu();
    await expectPicture(before, when);
    assert.equal(await text(".tally"), counts);
  }

  // This is where the slab just west of the gap is drawn.
  await click(631, 557);
  await pass(1);
  assert.match(await text(".caption"), /^The gap has moved/);
}

try {
  const late = sleep(240_000, null, { ref: false }).then(() => assert.fail("it took four minutes"));
  await Promise.race([check(), late]);
} finally {
  server.close();
  send("Browser.close");
  await Promise.race([closed, sleep(10_000, null, { ref: false })]);
  chromium.kill("SIGKILL");
  fs.rmSync(profile, { recursive: true, force: true, maxRetries: 9 });
}
