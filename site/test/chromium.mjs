// Plays the built site in a Chromium of its own, for what a page test's browser doesn't have:
// canvases on a GPU that can be reset, and scrollbars that take up room.
import { spawn } from "node:child_process";
import { once } from "node:events";
import { mkdtemp, readFile, rm } from "node:fs/promises";
import { createServer } from "node:http";
import { tmpdir } from "node:os";
import { extname, join } from "node:path";
import { setTimeout as sleep } from "node:timers/promises";

// Calls `play` with a tab, and stops the browser and the server afterward.
export async function withTab(flags, play) {
  const server = createServer(serve).listen(0, "127.0.0.1");
  const profile = await mkdtemp(join(tmpdir(), "switchback-"));
  const browser = spawn(
    process.env.CHROME_PATH ?? "chromium",
    [
      "--headless",
      "--remote-debugging-pipe",
      `--user-data-dir=${profile}`,
      // Chromium can't have its sandbox as root. It opens nothing but this site.
      ...(process.getuid?.() === 0 ? ["--no-sandbox"] : []),
      ...flags,
    ],
    { stdio: ["ignore", "ignore", "ignore", "pipe", "pipe"] },
  );
  const exit = once(browser, "exit");
  const send = connect(browser);
  try {
    const { targetId } = await send("Target.createTarget", { url: "about:blank" });
    const { sessionId } = await send("Target.attachToTarget", { targetId, flatten: true });
    const tab = new Tab((method, params) => send(method, params, sessionId), send);
    await tab.open(`http://127.0.0.1:${server.address().port}/`);
    await play(tab);
  } finally {
    send("Browser.close");
    await exit;
    server.close();
    await rm(profile, { recursive: true, force: true, maxRetries: 10 });
  }
}

async function serve(request, response) {
  const types = { ".html": "text/html", ".js": "text/javascript", ".svg": "image/svg+xml" };
  const path = join(process.env.SITE, request.url === "/" ? "index.html" : request.url);
  const body = await readFile(path).catch(() => null);
  response.writeHead(body ? 200 : 404, { "content-type": types[extname(path)] ?? "" }).end(body);
}

// DevTools' messages are JSON, with a zero byte after each.
function connect(browser) {
  const waiting = [];
  let unread = "";
  browser.stdio[4].setEncoding("utf8").on("data", chunk => {
    const messages = (unread + chunk).split("\0");
    unread = messages.pop();
    for (const message of messages.map(JSON.parse)) waiting[message.id]?.(message);
  });

  return (method, params, sessionId) => new Promise((resolve, reject) => {
    const id = waiting.length;
    waiting.push(({ result, error }) => error ? reject(new Error(error.message)) : resolve(result));
    browser.stdio[3].write(JSON.stringify({ id, method, params, sessionId }) + "\0");
  });
}

// Whether `check` comes true within half a minute.
export async function becomesTrue(check) {
  for (const end = Date.now() + 30_000; Date.now() < end; await sleep(50)) {
    if (await check()) return true;
  }

  return false;
}

// This runs in the page. The game's clock then moves only when `passFrames` moves it, so a slow
// machine plays the same game.
function holdClock() {
  const request = requestAnimationFrame;
  let now = 0;
  window.requestAnimationFrame = callback => request(() => callback(now));
  window.passFrames = async (count, milliseconds) => {
    for (let frame = 0; frame < count; frame++) {
      now += milliseconds;
      await new Promise(done => request(() => setTimeout(done)));
    }
  };
}

class Tab {
  constructor(send, sendToBrowser) { Object.assign(this, { send, sendToBrowser }); }

  async open(url) {
    await this.send("Page.enable");
    await this.send("Page.addScriptToEvaluateOnNewDocument", { source: `(${holdClock})()` });
    await this.send("Emulation.setFocusEmulationEnabled", { enabled: true });
    await this.send("Page.navigate", { url });
    const hasLoaded = () => this.run(() => !!document.querySelector("canvas")).catch(() => false);
    if (!await becomesTrue(hasLoaded)) throw new Error("the page didn't load");
  }

  // Calls a function in the page.
  async run(code, ...values) {
    const { result, exceptionDetails } = await this.send("Runtime.evaluate", {
      expression: `(${code})(...${JSON.stringify(values)})`,
      awaitPromise: true,
      returnByValue: true,
    });
    if (exceptionDetails) throw new Error(exceptionDetails.exception.description);
    return result.value;
  }

  // Saves a best trail that has hairpins in these rows, as another tab would.
  async saveBest(mountain, percent, hairpins) {
    const columns = [26];
    for (let row = 0, heading = 1; row < 155; row++) {
      if (hairpins.includes(row)) heading = -heading;
      columns.push(columns[row] + heading);
    }

    await this.run(text => {
      localStorage.logbook = text;
      dispatchEvent(new StorageEvent("storage", { key: "logbook", storageArea: localStorage }));
    }, JSON.stringify({ entries: { [mountain]: { percent, columns } } }));
    await this.settle();
  }

  passFrames(count, milliseconds) {
    return this.run((...values) => passFrames(...values), count, milliseconds);
  }

  settle() { return this.passFrames(2, 0); }

  async resize(width, height) {
    const metrics = { width, height, deviceScaleFactor: 1, mobile: false };
    await this.send("Emulation.setDeviceMetricsOverride", metrics);
    await this.settle();
  }

  async press(key) {
    for (const type of ["keyDown", "keyUp"]) await this.send("Input.dispatchKeyEvent", { type, key });
    await this.settle();
  }

  async click(label) {
    await this.run(label => {
      const controls = [...document.querySelectorAll("button, label")];
      controls.find(control => (control.ariaLabel ?? control.textContent).includes(label)).click();
    }, label);
    await this.settle();
  }

  text(selector) { return this.run(selector => document.querySelector(selector).textContent, selector); }

  // The number that's shown under a label.
  figure(label) {
    return this.run(label => {
      const term = [...document.querySelectorAll("dt")].find(term => term.textContent === label);
      return parseInt(term.nextSibling.textContent);
    }, label);
  }

  // Lets the crew dig until a press would make a hairpin in this row.
  async digTo(row) {
    while (await this.figure("Steps dug") < row) await this.passFrames(1, 200);
  }

  // Starts the crew half a step on, so that no frame falls just where two rows meet.
  async start() {
    await this.press(" ");
    await this.passFrames(1, 100);
  }

  async turnAt(...rows) {
    for (const row of rows) {
      await this.digTo(row);
      await this.press(" ");
    }
  }

  // Goes on from anywhere in the climb to the first second of June.
  async playToSeason() {
    while (!(await this.text(".panel h2")).startsWith("A season")) await this.passFrames(2, 250);
  }
}
