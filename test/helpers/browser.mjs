// Serves the built page, and drives it in a real Chromium.
import { spawn } from "node:child_process";
import { mkdtempSync, readFile, writeFileSync } from "node:fs";
import { rm } from "node:fs/promises";
import { createServer } from "node:http";
import { tmpdir } from "node:os";
import { extname, join } from "node:path";
import { setTimeout as sleep } from "node:timers/promises";

const types = { ".html": "text/html", ".js": "text/javascript", ".css": "text/css" };
const server = createServer((request, response) => {
  const file = join(process.env.SITE, request.url === "/" ? "index.html" : request.url);
  readFile(file, (error, body) => {
    response.writeHead(error ? 404 : 200, { "content-type": types[extname(file)] ?? "" }).end(body);
  });
});
await new Promise((resolve) => server.listen(0, "127.0.0.1", resolve));

const profile = mkdtempSync(join(tmpdir(), "duck-record-"));
const chromium = spawn(
  process.env.CHROME_PATH ?? "chromium",
  ["--headless", "--no-sandbox", "--remote-debugging-pipe", "--window-size=1280,900", `--user-data-dir=${profile}`],
  { stdio: ["ignore", "ignore", "ignore", "pipe", "pipe"], timeout: 300_000 },
);
chromium.on("error", () => {
  writeFileSync(process.env.SKIP_FILE, "Chromium isn't installed.");
  process.exit(0);
});

// Chromium's debugging pipe carries JSON messages, each of which ends with a zero byte.
const waiting = new Map();
let unread = "";
let sessionId;
chromium.stdio[4].on("data", (bytes) => {
  const messages = (unread + bytes).split("\0");
  unread = messages.pop();
  for (const { id, result } of messages.map((text) => JSON.parse(text))) waiting.get(id)?.(result);
});

export function call(method, params = {}) {
  const id = waiting.size + 1;
  chromium.stdio[3].write(JSON.stringify({ id, method, params, sessionId }) + "\0");
  return new Promise((resolve) => waiting.set(id, resolve));
}

export async function evaluate(expression) {
  return (await call("Runtime.evaluate", { expression, returnByValue: true }))?.result.value;
}

export async function expectSoon(what, condition, meanwhile = () => sleep(50)) {
  const deadline = Date.now() + 30_000;
  while (!(await evaluate(condition))) {
    if (Date.now() > deadline) throw new Error(`It never happened that ${what}.`);
    await meanwhile();
  }
  console.log(`ok: ${what}`);
}

// `prepare` runs in the page, before its own code.
export async function openPage(prepare) {
  const { targetId } = await call("Target.createTarget", { url: "about:blank" });
  ({ sessionId } = await call("Target.attachToTarget", { targetId, flatten: true }));
  await call("Page.enable");
  await call("Page.addScriptToEvaluateOnNewDocument", { source: `(${prepare})()` });
  await call("Page.navigate", { url: `http://127.0.0.1:${server.address().port}/` });
  await expectSoon("the page is drawn", "!!document.querySelector('.platter')");
}

export async function closeBrowser() {
  // If Chromium were killed, its helpers would still be writing to the profile as it's removed.
  sessionId = undefined;
  call("Browser.close");
  server.close();
  await new Promise((resolve) => chromium.once("close", resolve));
  await rm(profile, { recursive: true, force: true, maxRetries: 10 });
}
