// Opens the built site in Chromium with a real clock and real workers, which page tests don't have.
import { spawn } from "node:child_process";
import { mkdtempSync, readFileSync } from "node:fs";
import { rm } from "node:fs/promises";
import { createServer } from "node:http";
import { tmpdir } from "node:os";
import { extname, join } from "node:path";

const types = { ".html": "text/html", ".js": "text/javascript", ".css": "text/css" };

function launch(profile) {
  // It has its own process group, so that a crash leaves no helper to finish its writes.
  const chromium = spawn(
    process.env.CHROME_PATH ?? process.env.CHROME ?? "chromium",
    ["--headless", "--no-sandbox", "--remote-debugging-pipe", `--user-data-dir=${profile}`],
    { stdio: ["ignore", "ignore", "ignore", "pipe", "pipe"], timeout: 300_000, detached: true },
  );

  const waiting = new Map();
  let unread = "", lastId = 0;
  chromium.stdio[4].setEncoding("utf8").on("data", text => {
    const messages = (unread + text).split("\0");
    unread = messages.pop();
    for (const message of messages.map(it => JSON.parse(it))) waiting.get(message.id ?? message.method)?.(message);
  });
  const exited = new Promise(done => chromium.on("exit", done));
  const next = key => Promise.race([
    new Promise(done => waiting.set(key, done)),
    exited.then(() => ({ error: { message: "Chromium has gone" } })),
  ]);
  const send = async (method, params = {}, sessionId) => {
    chromium.stdio[3].write(JSON.stringify({ id: ++lastId, method, params, sessionId }) + "\0");
    const reply = await next(lastId);
    if (reply.error) throw new Error(reply.error.message);
    return reply.result;
  };
  const quit = async () => {
    await send("Browser.close").catch(() => chromium.kill());
    await exited;
  };
  const crash = async () => {
    process.kill(-chromium.pid, "SIGKILL");
    await exited;
  };
  return { next, send, quit, crash };
}

export async function withPage(use) {
  const page = { isOffline: false };
  const server = createServer((request, response) => {
    const file = join(process.env.SITE, request.url === "/" ? "index.html" : request.url);
    try {
      if (page.isOffline) throw new Error("offline");
      const body = readFileSync(file);
      response.writeHead(200, { "content-type": types[extname(file)] ?? "text/plain", "cache-control": "no-store" });
      response.end(body);
    } catch {
      response.writeHead(404).end();
    }
  });
  await new Promise(done => server.listen(0, "127.0.0.1", done));
  const profile = mkdtempSync(join(tmpdir(), "fitting-room-"));
  let chromium, sessionId;
  page.send = (method, params) => chromium.send(method, params, sessionId);

  // Calls a function in the page.
  page.run = async (code, ...values) => {
    const expression = `(${code})(...${JSON.stringify(values)})`;
    const reply = await page.send("Runtime.evaluate", { expression, awaitPromise: true, returnByValue: true });
    if (reply.exceptionDetails) throw new Error(reply.exceptionDetails.exception.description);
    return reply.result.value;
  };
  page.load = async (fragment = "") => {
    const loaded = chromium.next("Page.loadEventFired");
    await page.send("Page.navigate", { url: `http://127.0.0.1:${server.address().port}/${fragment}` });
    await loaded;
  };

  // After `quit` or `crash`, this starts the browser again in the same profile.
  page.open = async fragment => {
    chromium = launch(profile);
    const { targetId } = await chromium.send("Target.createTarget", { url: "about:blank" });
    ({ sessionId } = await chromium.send("Target.attachToTarget", { targetId, flatten: true }));
    await page.send("Page.enable");
    await page.load(fragment);
  };
  page.quit = () => chromium.quit();
  page.crash = () => chromium.crash();

  try {
    await page.open();
    await use(page);
  } finally {
    await page.quit();
    server.closeAllConnections();
    server.close();
    await rm(profile, { recursive: true, force: true, maxRetries: 10 });
  }
}

// Puts items and rules in storage as the older page did, whose keys are the only ones that a script
// can know. The page finds them when it next loads.
export function plant(page, texts, { ids = {}, rules = {} } = {}) {
  const sources = Object.fromEntries(texts.map(text => [text.slice(5, 9), text]));
  return page.run((items, rules) => {
    localStorage.setItem("items", JSON.stringify(items));
    localStorage.setItem("rules", JSON.stringify(rules));
  }, { sources, ids }, rules);
}

// Opens Check wardrobe, and closes it when it has finished or `patience` seconds have passed.
export function timeCheck(page, patience) {
  return page.run(async patience => {
    const frame = () => new Promise(requestAnimationFrame);
    const text = selector => document.querySelector(selector)?.textContent;
    const start = performance.now(), seconds = () => (performance.now() - start) / 1000;
    [...document.querySelectorAll("button")].find(it => it.textContent === "Check wardrobe").click();
    await frame();
    const wasWorking = text(".working") !== undefined;
    while (!text(".summary") && seconds() < patience) await frame();
    const shown = { wasWorking, summary: text(".summary"), rows: document.querySelectorAll("tbody tr").length };
    document.querySelector("dialog [aria-label=Close]").click();
    await frame();
    return { ...shown, isClosed: !document.querySelector("dialog[open]"), seconds: seconds() };
  }, patience);
}
