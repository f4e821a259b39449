// Opens the built site in Chromium, for what a page test can't do: turning the wheel anywhere but
// in the middle of the canvas, and resetting the graphics.
import { spawn } from "node:child_process";
import { once } from "node:events";
import fs from "node:fs";
import http from "node:http";
import os from "node:os";
import path from "node:path";

const types = { ".html": "text/html", ".js": "text/javascript", ".svg": "image/svg+xml" };

// Runs `use` with a new browser, and then clears it away.
export async function withMuseum(use, flags = []) {
  const server = http.createServer(serve).listen(0, "127.0.0.1");
  await once(server, "listening");
  const profile = fs.mkdtempSync(path.join(os.tmpdir(), "museum-"));

  // Chromium's own sandbox doesn't work for root.
  const always = ["--headless", "--remote-debugging-pipe", `--user-data-dir=${profile}`];
  if (process.getuid() === 0) always.push("--no-sandbox");
  const chromium = spawn(process.env.CHROME_PATH ?? "chromium", [...always, ...flags], {
    stdio: ["ignore", "ignore", "ignore", "pipe", "pipe"],
    timeout: 300_000,
  });

  const exit = once(chromium, "exit");
  const send = devTools(chromium);
  try {
    await use(new Museum(`http://127.0.0.1:${server.address().port}`, send));
  } finally {
    send("Browser.close").catch(() => {});
    await exit;
    server.close();
    fs.rmSync(profile, { recursive: true, force: true, maxRetries: 5 });
  }
}

function serve(request, response) {
  const name = request.url === "/" ? "index.html" : path.normalize(request.url);
  fs.readFile(path.join(process.env.SITE, name), (error, bytes) => {
    response.writeHead(error ? 404 : 200, { "content-type": types[path.extname(name)] ?? "" });
    response.end(bytes);
  });
}

// Returns a function that sends a DevTools command. A zero byte ends each message.
function devTools(chromium) {
  const waiting = new Map();
  let lastId = 0;
  let unread = "";
  chromium.stdio[4].setEncoding("utf8").on("data", text => {
    const messages = (unread + text).split("\0");
    unread = messages.pop();
    for (const message of messages.map(message => JSON.parse(message))) {
      waiting.get(message.id)?.(message);
    }
  });

  // If it has been stopped for taking too long, nothing will answer.
  chromium.on("exit", () => {
    for (const answer of waiting.values()) answer({ error: { message: "Chromium has ended." } });
  });

  return (method, params, sessionId) => new Promise((resolve, reject) => {
    waiting.set(++lastId, ({ result, error }) => error ? reject(Error(error.message)) : resolve(result));
    if (chromium.killed) return reject(Error("Chromium has ended."));
    chromium.stdio[3].write(`${JSON.stringify({ id: lastId, method, params, sessionId })}\0`);
  });
}

class Museum {
  constructor(origin, sendToBrowser) {
    this.origin = origin;
    this.sendToBrowser = sendToBrowser;
  }

  // Sends a DevTools command to the open tab.
  send(method, params) {
    return this.sendToBrowser(method, params, this.sessionId);
  }

  // It takes a new tab each time. With no address, it opens at the cat.
  async open(address = "", [width, height] = [1280, 800]) {
    if (this.targetId) await this.sendToBrowser("Target.closeTarget", { targetId: this.targetId });
    const { targetId } = await this.sendToBrowser("Target.createTarget", { url: "about:blank" });
    const { sessionId } = await this.sendToBrowser("Target.attachToTarget", { targetId, flatten: true });
    Object.assign(this, { targetId, sessionId });

    // Chromium can leave a navigation unanswered if it begins before the last has ended.
    while (await this.run(() => document.readyState) !== "complete");
    await this.send("Emulation.setDeviceMetricsOverride", { width, height, deviceScaleFactor: 1, mobile: false });
    await this.send("Page.navigate", { url: `${this.origin}/${address && `#${address}`}` });
    while (!await this.run(() => document.querySelector("#halls[width]") !== null));
    await this.frames(2);
  }

  // Calls a function in the page.
  async run(code, ...values) {
    const expression = `(${code})(...${JSON.stringify(values)})`;
    const { result, exceptionDetails } =
      await this.send("Runtime.evaluate", { expression, awaitPromise: true, returnByValue: true });
    if (exceptionDetails) throw Error(result.description);
    return result.value;
  }

  frames(count) {
    return this.run(async count => {
      while (count-- > 0) await new Promise(requestAnimationFrame);
    }, count);
  }

  caption() {
    return this.run(() => document.querySelector(".caption h2").textContent);
  }

  // Presses the button that has this name.
  async press(name) {
    await this.run(name => {
      [...document.querySelectorAll("button")].find(it => (it.ariaLabel ?? it.textContent) === name).click();
    }, name);
    await this.frames(2);
  }

  // It's from her picture's label, since the page's own address can trail her.
  async address() {
    await this.press("This picture");
    return this.run(() => document.querySelector(".address").textContent.replaceAll(" ", ""));
  }

  // It's a key's name, such as "ArrowLeft".
  async pressKey(key) {
    for (const type of ["keyDown", "keyUp"]) await this.send("Input.dispatchKeyEvent", { type, key });
    await this.frames(2);
  }

  pointAt(x, y) {
    this.pointer = { x, y };
    return this.send("Input.dispatchMouseEvent", { type: "mouseMoved", x, y });
  }

  // Turns the wheel where the pointer is, a notch at a time, until the caption matches or it has
  // turned `most` notches. 1 is out and -1 is in. The events are made in the page, since one from
  // DevTools would wait for a frame to be painted.
  wheel(direction, { until = /^$/, most = 300 }) {
    return this.run(async ({ x, y }, direction, until, most) => {
      while (most-- > 0 && !RegExp(until).test(document.querySelector(".caption h2").textContent)) {
        const notch = { clientX: x, clientY: y, deltaY: 100 * direction, bubbles: true, cancelable: true };
        document.querySelector("#halls").dispatchEvent(new WheelEvent("wheel", notch));
        for (let turn = 0; turn < 10; turn++) await null;
      }
    }, this.pointer, direction, until.source, most);
  }
}
