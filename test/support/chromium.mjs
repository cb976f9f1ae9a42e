// Drives the built site in a real Chromium. The page tests' browsers load a page again on Back,
// where a person's brings the old one out of its back/forward cache.
import { spawn, spawnSync } from "node:child_process";
import { once } from "node:events";
import { mkdtempSync, readFileSync, rmSync } from "node:fs";
import { createServer } from "node:http";
import { tmpdir } from "node:os";
import { extname, join, normalize } from "node:path";
import { setTimeout as sleep } from "node:timers/promises";

const { SITE, CHROME, CHROME_PATH, STET_NO_BROWSER_SANDBOX } = process.env;
const types = { ".html": "text/html", ".js": "text/javascript", ".css": "text/css", ".svg": "image/svg+xml" };

// Runs the tests side by side, each with its own tab and storage, and fails the script if any fails.
export async function run(tests) {
  const server = createServer(serve).listen(0, "127.0.0.1");
  await once(server, "listening");
  const origin = `http://127.0.0.1:${server.address().port}`;
  const profile = mkdtempSync(join(tmpdir(), "history-"));
  const chromium = launch(profile);
  const send = connect(chromium);
  await Promise.all(Object.entries(tests).map(async ([title, test]) => {
    const { browserContextId } = await send("Target.createBrowserContext");
    const { targetId } = await send("Target.createTarget", { url: "about:blank", browserContextId });
    const { sessionId } = await send("Target.attachToTarget", { targetId, flatten: true });
    try {
      await test(new Tab(origin, (method, params) => send(method, params, sessionId)));
      console.log(`ok: ${title}`);
    } catch (error) {
      console.log(`FAILED: ${title}\n${error.stack}`);
      process.exitCode = 1;
    }
    await send("Target.disposeBrowserContext", { browserContextId });
  }));

  await Promise.all([send("Browser.close"), once(chromium, "exit")]);
  server.close();
  rmSync(profile, { recursive: true, force: true, maxRetries: 10 });
}

function serve(request, response) {
  const path = normalize(request.url.split("?")[0]);
  const file = join(SITE, path === "/" ? "index.html" : path);
  try {
    const body = readFileSync(file);
    response.writeHead(200, { "content-type": types[extname(file)] ?? "text/plain" }).end(body);
  } catch {
    response.writeHead(404).end();
  }
}

function launch(profile) {
  const names = [CHROME, CHROME_PATH, "chromium", "chromium-browser", "google-chrome"];
  const program = names.find((name) => name && spawnSync(name, ["--version"]).status === 0);
  if (!program) throw new Error("Chromium wasn't found. Put it on PATH, or set CHROME_PATH.");
  const flags = ["--headless", "--remote-debugging-pipe", "--disable-background-networking", "--mute-audio"];
  if (STET_NO_BROWSER_SANDBOX) flags.push("--no-sandbox");
  const stdio = ["ignore", "ignore", "ignore", "pipe", "pipe"];
  return spawn(program, [...flags, `--user-data-dir=${profile}`], { stdio });
}

// Returns a function that calls a method of the DevTools protocol.
function connect(chromium) {
  const pending = new Map();
  let lastId = 0, unread = "";
  chromium.stdio[4].setEncoding("utf8").on("data", (text) => {
    const messages = (unread + text).split("\0");
    unread = messages.pop();
    for (const message of messages.map((json) => JSON.parse(json))) pending.get(message.id)?.(message);
  });

  return (method, params = {}, sessionId) => new Promise((resolve, reject) => {
    setTimeout(() => reject(new Error(`${method} got no answer`)), 30_000).unref();
    pending.set(++lastId, ({ result, error }) => (error ? reject(new Error(error.message)) : resolve(result)));
    chromium.stdio[3].write(`${JSON.stringify({ id: lastId, method, params, sessionId })}\0`);
  });
}

class Tab {
  // How many times Back or Forward has brought a page out of the cache.
  restorations = 0;

  constructor(origin, send) { Object.assign(this, { origin, send }); }

  // Calls a function in the page, and returns its result once the page has been drawn again.
  async call(action, ...values) {
    const expression = `(async () => {
      const result = (${action})(...${JSON.stringify(values)});
      await new Promise(requestAnimationFrame);
      return result;
    })()`;
    const answer = await this.send("Runtime.evaluate", { expression, awaitPromise: true, returnByValue: true });
    if (answer.exceptionDetails) throw new Error(answer.exceptionDetails.exception.description);
    return answer.result.value;
  }

  // A call fails while the tab is between pages, and is then tried again.
  async until(condition, ...values) {
    for (const deadline = Date.now() + 30_000; Date.now() < deadline; await sleep(20)) {
      if (await this.call(condition, ...values).catch(() => false)) return;
    }
    throw new Error(`this never came true: ${condition}`);
  }

  // Loads an address in this tab, as typing it would.
  type(address) { return this.#go("Page.navigate", { url: new URL(address, this.origin).href }); }

  // Returns false if the history doesn't go that far. The blank page at its start doesn't count.
  async travel(distance) {
    const { currentIndex, entries } = await this.send("Page.getNavigationHistory");
    const entry = entries.slice(1)[currentIndex - 1 + distance];
    if (!entry) return false;
    await this.#go("Page.navigateToHistoryEntry", { entryId: entry.id });
    if (await this.call(() => window.wasRestored)) this.restorations += 1;
    return true;
  }

  async #go(method, params) {
    await this.call(() => {
      Object.assign(window, { isLeaving: true, wasRestored: false });
      window.onpopstate = () => { window.isLeaving = false; };
      window.onpageshow = (event) => {
        if (event.persisted) Object.assign(window, { isLeaving: false, wasRestored: true });
      };
    });
    await this.send(method, params);
    await this.until(() => !window.isLeaving && document.readyState === "complete" && document.body.innerText !== "");
  }

  // Clicks the one element that matches, and has this text if any is given.
  click(selector, text) {
    return this.call((selector, text) => {
      const found = [...document.querySelectorAll(selector)].filter((it) => !text || it.textContent === text);
      if (found.length !== 1) throw new Error(`${found.length} elements match ${selector} ${text}`);
      found[0].click();
    }, selector, text);
  }

  texts(selector) {
    return this.call((selector) => [...document.querySelectorAll(selector)].map((it) => it.textContent), selector);
  }
}
