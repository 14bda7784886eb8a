// Opens the built site in Chromium, for the scripts that need what a page test can't read.
import { spawn } from "node:child_process";
import { once } from "node:events";
import { mkdtemp, readFile, rm } from "node:fs/promises";
import { createServer } from "node:http";
import { tmpdir } from "node:os";
import { extname, join } from "node:path";

const types = { ".html": "text/html", ".js": "text/javascript", ".css": "text/css" };

async function serve(request, response) {
  const path = request.url === "/" ? "/index.html" : new URL(request.url, "file:").pathname;
  const body = await readFile(join(process.env.SITE, path)).catch(() => null);
  response.writeHead(body ? 200 : 404, { "content-type": types[extname(path)] ?? "text/plain" });
  response.end(body);
}

// Gives a function that sends a command of the DevTools protocol, and waits for its result.
function connect(chromium) {
  const waiting = [];
  let unread = "";
  chromium.stdio[4].setEncoding("utf8").on("data", (text) => {
    const messages = (unread + text).split("\0");
    unread = messages.pop();
    for (const { id, result, error } of messages.map((it) => JSON.parse(it))) {
      if (error) waiting[id].reject(new Error(error.message));
      else waiting[id]?.resolve(result);
    }
  });
  chromium.on("exit", () => waiting.forEach((it) => it.reject(new Error("Chromium has gone"))));

  return (method, params, sessionId) =>
    new Promise((resolve, reject) => {
      const id = waiting.push({ resolve, reject }) - 1;
      chromium.stdio[3].write(`${JSON.stringify({ id, method, params, sessionId })}\0`);
    });
}

class Tab {
  constructor(send, address) {
    Object.assign(this, { send, address });
  }

  // Runs a function in the page. Its arguments and its result go by way of JSON.
  async run(work, ...values) {
    const { result, exceptionDetails } = await this.send("Runtime.evaluate", {
      expression: `(${work})(...${JSON.stringify(values)})`,
      awaitPromise: true,
      returnByValue: true,
    });
    if (exceptionDetails) throw new Error(exceptionDetails.exception.description);
    return result.value;
  }

  // Runs a function in the page, on these screenshots as ImageData, and then any other values.
  runOnPictures(work, screenshots, ...values) {
    const decode = async (png) => {
      const bitmap = await createImageBitmap(new Blob([Uint8Array.from(atob(png), (c) => c.charCodeAt(0))]));
      const pen = new OffscreenCanvas(bitmap.width, bitmap.height).getContext("2d");
      pen.drawImage(bitmap, 0, 0);
      return pen.getImageData(0, 0, bitmap.width, bitmap.height);
    };
    const onPictures = `async (pngs, values) => (${work})(...(await Promise.all(pngs.map(${decode}))), ...values)`;
    return this.run(onPictures, screenshots, values);
  }

  settle() {
    return this.run(() => new Promise((done) => requestAnimationFrame(() => requestAnimationFrame(done))));
  }

  async until(condition) {
    for (let tries = 0; !(await condition()); tries += 1) {
      if (tries > 1000) throw new Error(`it never came true: ${condition}`);
      await this.settle();
    }
  }

  // Loads the page afresh, with nothing adopted.
  async open(width, height) {
    await this.send("Storage.clearDataForOrigin", { origin: this.address, storageTypes: "all" });
    await this.resize(width, height);
    await this.send("Page.navigate", { url: this.address });
    await this.until(() => this.run(() => document.querySelector(".model") !== null));
    await this.settle();
  }

  async resize(width, height) {
    await this.send("Emulation.setDeviceMetricsOverride", { width, height, deviceScaleFactor: 2, mobile: false });
    await this.settle();
  }

  // The default font's size in pixels, as the browser's settings give it. It's usually 16.
  async setFont(standard) {
    await this.send("Page.setFontSizes", { fontSizes: { standard } });
    await this.settle();
  }

  // A "dark" or "light" high-contrast theme, or none.
  async setTheme(scheme) {
    const features = [{ name: "forced-colors", value: "active" }, { name: "prefers-color-scheme", value: scheme }];
    await this.send("Emulation.setEmulatedMedia", { features: scheme ? features : [] });
    await this.settle();
  }

  texts(selector) {
    return this.run((selector) => [...document.querySelectorAll(selector)].map((it) => it.textContent.trim()), selector);
  }

  // Scrolls to an element, and presses the mouse on whatever is then at its middle.
  async clickMiddle(selector) {
    const at = await this.run((selector) => {
      const element = document.querySelector(selector);
      element.scrollIntoView({ block: "nearest" });
      const box = element.getBoundingClientRect();
      return { x: box.x + box.width / 2, y: box.y + box.height / 2 };
    }, selector);
    for (const type of ["mousePressed", "mouseReleased"]) {
      await this.send("Input.dispatchMouseEvent", { type, ...at, button: "left", clickCount: 1 });
    }
    await this.settle();
  }

  async click(label) {
    await this.run((label) => {
      [...document.querySelectorAll("button")].find((it) => it.textContent.trim() === label).click();
    }, label);
    await this.settle();
  }

  async scrubTo(tick) {
    await this.run((tick) => {
      const slider = document.querySelector("[aria-label=Date]");
      slider.value = tick;
      for (const type of ["input", "change"]) slider.dispatchEvent(new Event(type, { bubbles: true }));
    }, tick);
    await this.settle();
  }

  tick() {
    return this.run(() => document.querySelector("[aria-label=Date]").valueAsNumber);
  }

  pressIn(label, key) {
    return this.holdKey(label, key, 1);
  }

  async holdKey(label, key, steps) {
    await this.run((label) => document.querySelector(`[aria-label='${label}']`).focus(), label);
    for (const type of [...Array(steps).fill("keyDown"), "keyUp"]) await this.send("Input.dispatchKeyEvent", { type, key });
    await this.settle();
  }

  async adopt(hill) {
    await this.click(hill);
    await this.click((await this.texts(".pin")).length === 0 ? "Adopt" : "Adopt instead");
  }

  async keepEightSchemes() {
    await this.adopt("Out Law");
    for (let kept = 0; kept < 8; kept += 1) {
      await this.pressIn("Pin 1", "ArrowDown");
      await this.click("Keep this scheme");
    }
  }

  // A PNG of the window or of one element, in base 64.
  async screenshot(selector) {
    // Stet's look fades a button from one state to the next.
    await this.run(() => {
      for (const fade of document.getAnimations()) if (fade.effect.target.closest("button")) fade.finish();
    });
    const box = selector && (await this.run((it) => document.querySelector(it).getBoundingClientRect().toJSON(), selector));
    const clip = box && { x: box.x, y: box.y, width: box.width, height: box.height, scale: 1 };
    return (await this.send("Page.captureScreenshot", { clip, optimizeForSpeed: true })).data;
  }

  // A screenshot for which some more rules of CSS apply.
  async screenshotWith(rules, selector) {
    await this.run((rules) => {
      document.adoptedStyleSheets = [new CSSStyleSheet()];
      document.adoptedStyleSheets[0].replaceSync(rules);
    }, rules);
    const png = await this.screenshot(selector);
    await this.run(() => void (document.adoptedStyleSheets = []));
    return png;
  }
}

export async function withTab(steps) {
  const profile = await mkdtemp(join(tmpdir(), "hills-"));
  const flags = ["--headless", "--remote-debugging-pipe", `--user-data-dir=${profile}`];

  // Chromium won't start as root with its sandbox on. It's shown only this project's own page.
  if (process.getuid?.() === 0) flags.push("--no-sandbox");

  const chromium = spawn(process.env.CHROME ?? process.env.CHROME_PATH ?? "chromium", flags, {
    stdio: ["ignore", "ignore", "ignore", "pipe", "pipe"],
  });
  const exit = once(chromium, "exit");
  const send = connect(chromium);
  const server = createServer(serve).listen(0, "127.0.0.1");
  try {
    const { targetId } = await send("Target.createTarget", { url: "about:blank" });
    const { sessionId } = await send("Target.attachToTarget", { targetId, flatten: true });
    const address = `http://127.0.0.1:${server.address().port}`;
    await steps(new Tab((method, params) => send(method, params, sessionId), address));
  } finally {
    chromium.kill();
    await exit;
    server.close();
    await rm(profile, { recursive: true, force: true, maxRetries: 5 });
  }
}
