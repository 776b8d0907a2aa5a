// Serves the built page, and drives Chromium on it, for what Stet's page tests can't do.
import { spawn } from "node:child_process";
import { mkdtempSync, readFileSync, rmSync, writeFileSync } from "node:fs";
import { createServer } from "node:http";
import { tmpdir } from "node:os";
import { extname, join } from "node:path";

const types = { ".html": "text/html", ".css": "text/css", ".js": "text/javascript" };

const server = createServer((request, response) => {
  const path = new URL(request.url, "http://site").pathname.replace(/\/$/, "/index.html");
  try {
    const body = readFileSync(join(process.env.SITE, path));
    response.writeHead(200, { "content-type": types[extname(path)] ?? "image/svg+xml" }).end(body);
  } catch {
    response.writeHead(404).end();
  }
});
await new Promise(done => server.listen(0, "127.0.0.1", done));
export const origin = `http://127.0.0.1:${server.address().port}`;

const profile = mkdtempSync(join(tmpdir(), "marbles-"));
const chromium = spawn(
  process.env.CHROME_PATH ?? process.env.CHROME ?? "chromium",
  ["--headless", "--no-sandbox", "--remote-debugging-pipe", `--user-data-dir=${profile}`],
  { stdio: ["ignore", "ignore", "ignore", "pipe", "pipe"], timeout: 300_000 },
);
chromium.on("error", () => {
  writeFileSync(process.env.SKIP_FILE, "It needs Chromium.");
  rmSync(profile, { recursive: true });
  process.exit(0);
});
chromium.on("close", () => {
  rmSync(profile, { recursive: true, force: true, maxRetries: 10 });
  process.exit(process.exitCode ?? 1);
});

// Chromium's messages are JSON, each ended by a zero byte.
const replies = new Map();
let unread = "";
chromium.stdio[4].setEncoding("utf8").on("data", text => {
  const messages = (unread + text).split("\0");
  unread = messages.pop();
  for (const message of messages.map(it => JSON.parse(it))) replies.get(message.id)?.(message);
});

// With no session, the message is for the browser as a whole.
export async function send(method, params = {}, sessionId = undefined) {
  const id = replies.size + 1;
  chromium.stdio[3].write(JSON.stringify({ id, sessionId, method, params }) + "\0");
  const { result, error } = await new Promise(done => replies.set(id, done));
  if (error || result.exceptionDetails) throw new Error(JSON.stringify(error ?? result));
  return result;
}

export const pause = ms => new Promise(done => setTimeout(done, ms));

export class Tab {
  static async open() {
    const { targetId } = await send("Target.createTarget", { url: "about:blank" });
    const { sessionId } = await send("Target.attachToTarget", { targetId, flatten: true });
    const tab = Object.assign(new this(), { targetId, sessionId });
    await tab.send("Emulation.setDeviceMetricsOverride", { width: 1280, height: 800, deviceScaleFactor: 1, mobile: false });
    return tab;
  }

  send(method, params) {
    return send(method, params, this.sessionId);
  }

  // Calls the function in the page.
  async run(code, ...values) {
    const expression = `(${code})(...${JSON.stringify(values)})`;
    const reply = await this.send("Runtime.evaluate", { expression, awaitPromise: true, returnByValue: true });
    return reply.result.value;
  }

  async visit(query) {
    const url = `${origin}/?${query}`;
    await this.send("Page.navigate", { url });
    const isReady = wanted => location.href == wanted && document.querySelector(".lid") != null;
    while (!(await this.run(isReady, url))) await pause(50);
  }

  click(selector) {
    return this.run(it => document.querySelector(it).dispatchEvent(new MouseEvent("click", { bubbles: true })), selector);
  }
}

// Ends the script, which fails if there are any faults.
export function finish(faults) {
  for (const fault of faults) console.error(fault);
  process.exitCode = faults.size == 0 ? 0 : 1;
  send("Browser.close");
}
