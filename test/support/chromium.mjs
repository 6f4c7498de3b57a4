// Opens the built site in Chromium and takes pictures of it, since a page test can't see pixels.
import { deepStrictEqual } from "node:assert";
import { spawn } from "node:child_process";
import { once } from "node:events";
import { existsSync, mkdirSync, mkdtempSync, readFileSync, rmSync, writeFileSync } from "node:fs";
import { createServer } from "node:http";
import { tmpdir } from "node:os";
import { extname, join } from "node:path";
import { setTimeout as sleep } from "node:timers/promises";
import { decodePng } from "./png.mjs";

// A picture has this many pixels for each of the page's, so that a thin stripe has whole ones.
export const scale = 2;

// These are in inches.
export const papers = {
  a4: { paperWidth: 8.27, paperHeight: 11.69 },
  "us-letter": { paperWidth: 8.5, paperHeight: 11 },
};

// These are the DevTools protocol's numbers.
export const [ctrl, command, shift] = [2, 4, 8];
const keyCodes = { Escape: 27, ArrowDown: 40 };

const types = {
  ".html": "text/html",
  ".js": "text/javascript",
  ".css": "text/css",
  ".svg": "image/svg+xml",
  ".pdf": "application/pdf",
};

// Tries again until `attempt` doesn't throw, since nothing says when a drawing is finished.
export async function eventually(attempt) {
  const deadline = Date.now() + 30_000;
  for (;;) {
    try {
      return await attempt();
    } catch (error) {
      if (Date.now() > deadline) throw error;
      await sleep(200);
    }
  }
}

export async function withTab(use) {
  const printouts = new Map();
  const server = createServer((request, response) => {
    const { pathname } = new URL(request.url, "http://site");
    const file = join(process.env.SITE, pathname === "/" ? "index.html" : pathname);
    const body = printouts.get(pathname) ?? (existsSync(file) ? readFileSync(file) : undefined);
    response.writeHead(body ? 200 : 404, { "content-type": types[extname(file)] ?? "text/plain" });
    response.end(body);
  });
  await once(server.listen(0, "127.0.0.1"), "listening");

  const profile = mkdtempSync(join(tmpdir(), "letter-"));
  const flags = [
    "--headless",
    "--remote-debugging-pipe",
    "--disable-background-networking",
    "--hide-scrollbars",
    "--force-color-profile=srgb",
    `--force-device-scale-factor=${scale}`,
    `--user-data-dir=${profile}`,
  ];
  if (process.env.STET_NO_BROWSER_SANDBOX) flags.push("--no-sandbox");
  const chromium = spawn(process.env.CHROME_PATH ?? "chromium", flags, {
    stdio: ["ignore", "ignore", "ignore", "pipe", "pipe"],
    timeout: 540_000,
  });
  const exited = once(chromium, "exit");

  try {
    const send = connect(chromium);
    const { targetId } = await send("Target.createTarget", { url: "about:blank" });
    const { sessionId } = await send("Target.attachToTarget", { targetId, flatten: true });
    const origin = `http://127.0.0.1:${server.address().port}`;
    await use(new Tab((method, params) => send(method, params, sessionId), origin, printouts));
  } finally {
    chromium.kill();
    await exited;
    server.close();
    // Chromium's helpers go on writing to the profile for a moment.
    await eventually(() => rmSync(profile, { recursive: true, force: true }));
  }
}

// In the DevTools protocol, each message is JSON that ends in a zero byte.
function connect(chromium) {
  const waiting = [];
  let unread = "";
  chromium.stdio[4].setEncoding("utf8").on("data", (text) => {
    const messages = text.split("\0");
    messages[0] = unread + messages[0];
    unread = messages.pop();
    for (const { id, result, error } of messages.map((message) => JSON.parse(message))) {
      if (error) waiting[id]?.reject(new Error(error.message));
      else waiting[id]?.resolve(result);
    }
  });
  chromium.on("exit", () => waiting.forEach((call) => call.reject(new Error("Chromium ended"))));

  return (method, params, sessionId) => new Promise((resolve, reject) => {
    const id = waiting.push({ resolve, reject }) - 1;
    chromium.stdio[3].write(`${JSON.stringify({ id, method, params, sessionId })}\0`);
  });
}

class Tab {
  constructor(send, origin, printouts) {
    Object.assign(this, { send, origin, printouts });
  }

  // Calls the function inside the page.
  async run(fn, argument) {
    const expression = `(${fn})(${JSON.stringify(argument)})`;
    const options = { expression, awaitPromise: true, returnByValue: true };
    const { result, exceptionDetails } = await this.send("Runtime.evaluate", options);
    if (exceptionDetails) throw new Error(result.description);
    return result.value;
  }

  // `modifiers` is a sum of ctrl, command and shift, and `text` is what the key types.
  async press(key, modifiers = 0, text = "") {
    const windowsVirtualKeyCode = keyCodes[key] ?? key.toUpperCase().charCodeAt();
    const event = { key, modifiers, windowsVirtualKeyCode };
    await this.send("Input.dispatchKeyEvent", { type: "keyDown", text, ...event });
    await this.send("Input.dispatchKeyEvent", { type: "keyUp", ...event });
  }

  type(key) {
    return this.press(key, 0, key);
  }

  // `media` has the values of media features, such as prefers-color-scheme. With the `type` "print",
  // the window has the page's print styles.
  async setDevice({ width, height, media = {}, type = "" }) {
    const metrics = { width, height, deviceScaleFactor: scale, mobile: false };
    const features = Object.entries(media).map(([name, value]) => ({ name, value }));
    await this.send("Emulation.setDeviceMetricsOverride", metrics);
    await this.send("Emulation.setEmulatedMedia", { features, media: type });
  }

  async openSaved(form) {
    await this.send("Page.navigate", { url: `${this.origin}/icon.svg` });
    await this.run((text) => localStorage.setItem("letter", text), JSON.stringify(form));
    await this.reload();
  }

  async reload() {
    await this.send("Page.navigate", { url: this.origin });
    await eventually(() => this.run(() => document.querySelector(".paper").tagName));
  }

  // Prints a PDF with "Background graphics" off, as it is by default.
  async print({ paperWidth, paperHeight }) {
    const options = { paperWidth, paperHeight, printBackground: false, generateTaggedPDF: false };
    const { data } = await this.send("Page.printToPDF", options);
    return Buffer.from(data, "base64");
  }

  // Opens a printout at its real size, in a window with room for this many sheets.
  async showPrintout(paper, sheets = 2) {
    const path = `/printout-${this.printouts.size}.pdf`;
    this.printouts.set(path, await this.print(paper));
    await this.setDevice({ width: 900, height: sheets * 1150 });
    await this.send("Page.navigate", { url: `${this.origin}${path}#toolbar=0&zoom=100` });
  }

  // `read` says what a picture of the window shows. If that's wrong, the picture is kept in tmp/.
  async expectToSee(name, read, expected) {
    let png;
    try {
      await eventually(async () => {
        const { data } = await this.send("Page.captureScreenshot", { optimizeForSpeed: true });
        png = Buffer.from(data, "base64");
        deepStrictEqual(read(decodePng(png)), expected);
      });
    } catch (error) {
      mkdirSync("tmp", { recursive: true });
      if (png) writeFileSync(`tmp/${name}.png`, png);
      throw new Error(`see tmp/${name}.png: ${error.message}`);
    }
  }
}
