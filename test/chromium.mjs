// Drives Chromium by its DevTools protocol, for what a page test can't set up: a reset of the
// graphics, forced colors and larger text. The scripts beside this one share it.
import { spawn } from "node:child_process";
import { once } from "node:events";
import { mkdtemp, readFile, rm } from "node:fs/promises";
import { createServer } from "node:http";
import { tmpdir } from "node:os";
import { extname, join } from "node:path";
import { setTimeout as sleep } from "node:timers/promises";

// Without the last, a curve's edge can come out a shade different when it's drawn again.
const usualFlags = ["--headless", "--remote-debugging-pipe", "--disable-partial-raster"];

const types = { ".html": "text/html", ".js": "text/javascript", ".css": "text/css" };

async function serveSite() {
  const server = createServer(async (request, response) => {
    const { pathname } = new URL(request.url, "http://site");
    const file = join(process.env.SITE, pathname === "/" ? "index.html" : pathname);
    const body = await readFile(file).catch(() => null);
    response.writeHead(body ? 200 : 404, { "content-type": types[extname(file)] ?? "text/plain" });
    response.end(body);
  });

  await once(server.listen(0, "127.0.0.1"), "listening");
  return server;
}

// Returns a function that sends a command, and waits for its result.
function connect(chromium) {
  const waiting = new Map();
  let unread = "";
  let lastId = 0;
  chromium.stdio[4].setEncoding("utf8").on("data", text => {
    const messages = (unread + text).split("\0");
    unread = messages.pop();
    for (const message of messages.map(it => JSON.parse(it))) waiting.get(message.id)?.(message);
  });

  return async (method, params = {}, sessionId) => {
    chromium.stdio[3].write(`${JSON.stringify({ id: ++lastId, method, params, sessionId })}\0`);
    const { result, error } = await new Promise(resolve => waiting.set(lastId, resolve));
    if (error) throw new Error(`${method}: ${error.message}`);
    return result;
  };
}

// Tries until `attempt` stops throwing, since the page gets there in its own time.
export async function eventually(attempt) {
  const deadline = Date.now() + 120_000;
  while (true) {
    try {
      return await attempt();
    } catch (error) {
      if (Date.now() > deadline) throw error;
      await sleep(100);
    }
  }
}

class Tab {
  constructor(send, origin) {
    Object.assign(this, { send, origin });
  }

  // Calls a function in the page. It can use `all(selector)` and `one(selector)` there.
  async run(inPage, ...values) {
    const expression = `{
      const all = selector => [...document.querySelectorAll(selector)];
      const one = selector => document.querySelector(selector);
      (${inPage})(...${JSON.stringify(values)});
    }`;

    const options = { expression, awaitPromise: true, returnByValue: true };
    const { result, exceptionDetails } = await this.send("Runtime.evaluate", options);
    if (exceptionDetails) throw new Error(result.description);
    return result.value;
  }

  settle() {
    return this.run(async () => {
      for (let frame = 0; frame < 2; frame++) await new Promise(requestAnimationFrame);
    });
  }

  async visit(address) {
    await this.send("Page.navigate", { url: this.origin + address });
    await eventually(() => this.run(() => one("aside").tagName));
    await this.settle();
  }

  resize(width, height, deviceScaleFactor = 1) {
    const metrics = { width, height, deviceScaleFactor, mobile: false };
    return this.send("Emulation.setDeviceMetricsOverride", metrics);
  }

  // With less motion, everything is in its place by the next frame.
  setMedia(features = {}) {
    const all = Object.entries({ "prefers-reduced-motion": "reduce", ...features });
    const list = all.map(([name, value]) => ({ name, value }));
    return this.send("Emulation.setEmulatedMedia", { features: list });
  }

  // The whole window, as a PNG in base 64.
  async picture() {
    await this.settle();
    return (await this.send("Page.captureScreenshot")).data;
  }

  // The same, once the page has stopped changing.
  stillPicture() {
    return eventually(async () => {
      const first = await this.picture();
      await sleep(300);
      if (await this.picture() !== first) throw new Error("the page never holds still");
      return first;
    });
  }

  async click(words) {
    await this.run(it => {
      all("button").find(button => (button.ariaLabel ?? button.innerText).includes(it)).click();
    }, words);

    await this.settle();
  }
}

// Runs `check` with a tab of a new Chromium, and stops everything afterward.
export async function withTab(flags, check) {
  const server = await serveSite();
  const profile = await mkdtemp(join(tmpdir(), "the-usual-"));
  const program = process.env.CHROME ?? process.env.CHROME_PATH ?? "chromium";

  // Chromium won't start its sandbox for root.
  const sandbox = process.getuid?.() === 0 ? ["--no-sandbox"] : [];
  const chromium = spawn(
    program,
    [...usualFlags, `--user-data-dir=${profile}`, ...sandbox, ...flags],
    { stdio: ["ignore", "ignore", "ignore", "pipe", "pipe"], timeout: 600_000 },
  );

  const closed = once(chromium, "close");
  const send = connect(chromium);
  async function run() {
    const { targetId } = await send("Target.createTarget", { url: "about:blank" });
    const { sessionId } = await send("Target.attachToTarget", { targetId, flatten: true });
    const origin = `http://127.0.0.1:${server.address().port}`;
    const tab = new Tab((method, params) => send(method, params, sessionId), origin);
    await tab.resize(1280, 784);
    await tab.setMedia();
    await check(tab, send);
  }

  try {
    await Promise.race([run(), closed.then(() => Promise.reject(new Error("Chromium stopped")))]);
  } finally {
    server.close();
    chromium.kill();
    await closed;
    await rm(profile, { recursive: true, force: true, maxRetries: 5 });
  }
}
