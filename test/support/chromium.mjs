// Serves the built page, and drives it in Chromium, for the scripts in test/.
import { spawn } from "node:child_process";
import { once } from "node:events";
import { mkdtemp, readFile, rm } from "node:fs/promises";
import { createServer } from "node:http";
import { tmpdir } from "node:os";
import { extname, join } from "node:path";

const types = { ".html": "text/html", ".js": "text/javascript", ".wasm": "application/wasm" };
const server = createServer(async ({ url }, reply) => {
  const path = url === "/" ? "/index.html" : url;
  const body = await readFile(join(process.env.SITE, path)).catch(() => null);
  reply.writeHead(body ? 200 : 404, { "content-type": types[extname(path)] ?? "" }).end(body);
}).listen(0, "127.0.0.1");
await once(server, "listening");
const origin = `http://127.0.0.1:${server.address().port}`;

const profile = await mkdtemp(join(tmpdir(), "sheep-"));
const flags = ["--headless", "--no-sandbox", "--remote-debugging-pipe", "--window-size=1366,800"];
const chromium = spawn(process.env.CHROME_PATH ?? "chromium", [...flags, `--user-data-dir=${profile}`], {
  stdio: ["ignore", "ignore", "ignore", "pipe", "pipe"],
  timeout: 120_000,
});
const ended = once(chromium, "exit").finally(() => server.close().closeAllConnections());

const waiting = [];
let unread = "";
chromium.stdio[4].setEncoding("utf8").on("data", (piece) => {
  const messages = (unread + piece).split("\0");
  unread = messages.pop();
  for (const { id, result } of messages.map((text) => JSON.parse(text))) waiting[id]?.(result);
});

function send(method, params, sessionId) {
  return new Promise((resolve) => {
    const id = waiting.push(resolve) - 1;
    chromium.stdio[3].write(JSON.stringify({ id, method, params, sessionId }) + "\0");
  });
}

export async function openTab() {
  const { targetId } = await send("Target.createTarget", { url: "about:blank" });
  const { sessionId } = await send("Target.attachToTarget", { targetId, flatten: true });
  const run = async (expression) => (await send("Runtime.evaluate", { expression }, sessionId))?.result?.value;
  const shown = (selector) => run(`[...document.querySelectorAll('${selector}')].map(it => it.textContent).join()`);
  const click = (selector) => run(`document.querySelector('${selector}').dispatchEvent(new MouseEvent("click", { bubbles: true }))`);
  const press = (key) => send("Input.dispatchKeyEvent", { type: "keyDown", key }, sessionId);
  const visit = (address) => send("Page.navigate", { url: origin + address }, sessionId);
  const show = () => send("Page.bringToFront", {}, sessionId);
  const close = () => send("Target.closeTarget", { targetId });
  return { run, shown, click, press, visit, show, close };
}

export async function quit() {
  send("Browser.close");
  await ended;
  await rm(profile, { recursive: true, force: true, maxRetries: 5 });
}
