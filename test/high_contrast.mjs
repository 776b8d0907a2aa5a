#!/usr/bin/env node
// Checks that the built page can be read with forced colors on, in a light scheme and a dark one.
// Stet's page tests can't turn those on, so this drives Chromium itself.
import { spawn } from "node:child_process";
import { mkdtempSync, readFileSync, rmSync, writeFileSync } from "node:fs";
import { createServer } from "node:http";
import { tmpdir } from "node:os";
import { extname, join } from "node:path";

const leastContrast = 4.5;
const types = { ".html": "text/html", ".css": "text/css", ".js": "text/javascript" };

const server = createServer((request, response) => {
  const path = new URL(request.url, "http://site").pathname.replace(/\/$/, "/index.html");
  try {
    const body = readFileSync(join(process.env.SITE, path));
    response.writeHead(200, { "content-type": types[extname(path)] ?? "image/svg+xml" }).end(body);
  } catch {
    response.writeHead(404).end();
  }
});
await new Promise(done => server.listen(0, "127.0.0.1", done));

const profile = mkdtempSync(join(tmpdir(), "high-contrast-"));
const chromium = spawn(
  process.env.CHROME_PATH ?? process.env.CHROME ?? "chromium",
  ["--headless", "--no-sandbox", "--remote-debugging-pipe", `--user-data-dir=${profile}`],
  { stdio: ["ignore", "ignore", "ignore", "pipe", "pipe"], timeout: 300_000 },
);
chromium.on("error", () => {
  writeFileSync(process.env.SKIP_FILE, "It needs Chromium.");
  rmSync(profile, { recursive: true });
  process.exit(0);
});
chromium.on("close", () => {
  rmSync(profile, { recursive: true, force: true, maxRetries: 10 });
  process.exit(process.exitCode ?? 1);
});

// Chromium's messages are JSON, each ended by a zero byte.
const replies = new Map();
let unread = "";
chromium.stdio[4].setEncoding("utf8").on("data", text => {
  const messages = (unread + text).split("\0");
  unread = messages.pop();
  for (const message of messages.map(it => JSON.parse(it))) replies.get(message.id)?.(message);
});

let sessionId;
async function send(method, params = {}) {
  const id = replies.size + 1;
  chromium.stdio[3].write(JSON.stringify({ id, sessionId, method, params }) + "\0");
  const { result, error } = await new Promise(done => replies.set(id, done));
  if (error || result.exceptionDetails) throw new Error(JSON.stringify(error ?? result));
  return result;
}

async function inPage(code, ...values) {
  const expression = `(${code})(...${JSON.stringify(values)})`;
  const reply = await send("Runtime.evaluate", { expression, awaitPromise: true, returnByValue: true });
  return reply.result.value;
}

async function visit(query) {
  const url = `http://127.0.0.1:${server.address().port}/?${query}`;
  await send("Storage.clearDataForOrigin", { origin: new URL(url).origin, storageTypes: "local_storage" });
  await send("Page.navigate", { url });
  const isReady = wanted => location.href == wanted && document.querySelector(".lid") != null;
  while (!(await inPage(isReady, url))) await new Promise(done => setTimeout(done, 50));
}

// Waits for the page to be drawn, and skips to the end of any change of color.
function settle() {
  return inPage(async () => {
    await new Promise(requestAnimationFrame);
    for (const change of document.getAnimations()) if (change instanceof CSSTransition) change.finish();
  });
}

async function click(selector) {
  const clickOn = it => document.querySelector(it).dispatchEvent(new MouseEvent("click", { bubbles: true }));
  await inPage(clickOn, selector);
  await settle();
}

// Runs in the page. Gives each piece of text in the element, and its contrast with what's behind it.
function contrastsIn(selector) {
  const canvas = new OffscreenCanvas(1, 1).getContext("2d", { willReadFrequently: true });
  const luminance = layers => {
    for (const color of layers) {
      canvas.fillStyle = color;
      canvas.fillRect(0, 0, 1, 1);
    }
    const [red, green, blue] = [...canvas.getImageData(0, 0, 1, 1).data]
      .map(byte => byte / 255)
      .map(part => (part <= 0.04045 ? part / 12.92 : ((part + 0.055) / 1.055) ** 2.4));
    return 0.2126 * red + 0.7152 * green + 0.0722 * blue + 0.05;
  };
  const backgrounds = it => (it ? [...backgrounds(it.parentElement), getComputedStyle(it).backgroundColor] : []);

  // Drawings keep their own colors, and a control that's disabled is meant to be faint.
  const exempt = "svg, .sr-only, :disabled, [aria-disabled=true]";
  const found = [];
  const texts = document.createTreeWalker(document.querySelector(selector), NodeFilter.SHOW_TEXT);
  while (texts.nextNode()) {
    const [text, element] = [texts.currentNode.data.trim(), texts.currentNode.parentElement];
    if (!text || !element.checkVisibility() || element.closest(exempt)) continue;
    const layers = backgrounds(element);
    const [back, front] = [luminance(layers), luminance([...layers, getComputedStyle(element).color])];
    found.push({ text, contrast: Math.max(back / front, front / back) });
  }
  return found;
}

const faults = new Set();

async function expectReadable(scheme, selector) {
  const found = await inPage(contrastsIn, selector);
  if (found.length == 0) faults.add(`${scheme}: ${selector} has no words`);
  for (const { text, contrast } of found) {
    const figure = Math.floor(contrast * 100) / 100;
    if (!(figure >= leastContrast)) faults.add(`${scheme}: "${text}" has a contrast of ${figure}`);
  }
}

async function expectUnlike(scheme, selector, other, property) {
  const styleOf = (it, name) => getComputedStyle(document.querySelector(it))[name];
  if ((await inPage(styleOf, selector, property)) == (await inPage(styleOf, other, property))) {
    faults.add(`${scheme}: ${selector} looks like ${other}`);
  }
}

const chosen = ".entry[aria-pressed=true]";

async function checkNotebook(scheme) {
  await visit("level=breakfast&track=1");
  for (let index = 0; index < 6; index++) {
    await click(`#trial-${index}`);
    await expectReadable(scheme, chosen);
    await expectUnlike(scheme, chosen, ".entry[aria-pressed=false]", "backgroundColor");
  }

  await visit("level=breakfast&track=1&mode=own");
  for (const selector of ['[aria-label="drop with 6"]', "#roll"]) await click(selector);
  await expectReadable(scheme, chosen);
}

// Reads all of the page's words, with each color of marble, each lane's keys and each card on show.
async function checkWholePage(scheme) {
  const after = async (...selectors) => {
    for (const selector of selectors) {
      await click(selector);
      await expectReadable(scheme, "body");
    }
  };

  await visit("level=feast&track=1&mode=own");
  for (let lane = 0; lane < 4; lane++) {
    for (let column = 0; column < 6; column++) {
      await after(`#post-${lane}-${column}`, '[aria-label="drop with 6"]', "#roll");
    }
    await after('[aria-label="at least 2"]', '[aria-label="at most 5"]', '[aria-label="exactly 3"]');
  }

  await after(".coach header button", "#hint", ".masthead > button");
  await visit("level=breakfast&track=1");
  while (await inPage(() => document.querySelector(".finish") == null)) await after("#hint", "#reply button");
}

try {
  const { targetId } = await send("Target.createTarget", { url: "about:blank" });
  ({ sessionId } = await send("Target.attachToTarget", { targetId, flatten: true }));
  await send("Emulation.setDeviceMetricsOverride", { width: 1280, height: 800, deviceScaleFactor: 1, mobile: false });
  for (const scheme of ["light", "dark"]) {
    const features = [{ name: "forced-colors", value: "active" }, { name: "prefers-color-scheme", value: scheme }];
    await send("Emulation.setEmulatedMedia", { features });
    await checkNotebook(scheme);
    await checkWholePage(scheme);
  }
} catch (error) {
  faults.add(error.stack);
}

for (const fault of faults) console.error(fault);
process.exitCode = faults.size == 0 ? 0 : 1;
sessionId = undefined;
send("Browser.close");
