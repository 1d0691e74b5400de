// Drives the built page in Chromium, for the scripts that need what a page test can't set or see.
import assert from "node:assert/strict";
import { spawn } from "node:child_process";
import { once } from "node:events";
import { mkdtemp, readFile, rm } from "node:fs/promises";
import { createServer } from "node:http";
import { tmpdir } from "node:os";
import { extname, join } from "node:path";

function serveSite() {
  const types = { ".html": "text/html", ".js": "text/javascript", ".css": "text/css" };
  return createServer(async (request, response) => {
    const { pathname } = new URL(request.url, "http://127.0.0.1");
    const file = join(process.env.SITE, pathname === "/" ? "index.html" : pathname);
    const body = await readFile(file).catch(() => null);
    response.writeHead(body ? 200 : 404, { "content-type": types[extname(file)] ?? "text/plain" });
    response.end(body);
  }).listen(0, "127.0.0.1");
}

function startChromium(profile) {
  const program = process.env.CHROME_PATH ?? process.env.CHROME ?? "chromium";
  const flags = ["--headless", "--remote-debugging-pipe", `--user-data-dir=${profile}`];

  // Chromium won't start as root with its sandbox on.
  if (process.getuid() === 0) flags.push("--no-sandbox");
  const stdio = ["ignore", "ignore", "ignore", "pipe", "pipe"];
  return spawn(program, [...flags, "--window-size=1280,900"], { stdio, timeout: 600_000 });
}

// Returns a function that sends a DevTools command, and waits for its result.
function connectTo(chromium) {
  const waiting = [];
  let unread = "";
  chromium.stdio[4].setEncoding("utf8").on("data", (text) => {
    const messages = (unread + text).split("\0");
    unread = messages.pop();
    for (const message of messages.map((json) => JSON.parse(json))) waiting[message.id]?.(message);
  });
  chromium.on("exit", () => waiting.forEach((answer) => answer({ error: "Chromium has gone." })));

  return async (method, params, sessionId) => {
    const { result, error } = await new Promise((answer) => {
      const id = waiting.push(answer) - 1;
      chromium.stdio[3].write(`${JSON.stringify({ id, method, params, sessionId })}\0`);
    });
    assert.equal(error, undefined);
    return result;
  };
}

// The next four functions run in the page.
function setClock(moment) {
  const ahead = Date.parse(moment) - Date.now();
  const now = Date.now;
  Date.now = () => now() + ahead;
}

async function settleWith(selector) {
  const deadline = performance.now() + 30_000;
  const ends = (animation) => animation.effect.getTiming().iterations === 1;
  do {
    if (performance.now() > deadline) throw new Error(`The page didn't settle with ${selector}.`);
    await new Promise(requestAnimationFrame);
  } while (!document.querySelector(selector) || document.getAnimations().some(ends));
}

function middleOf(selector) {
  const element = document.querySelector(selector);
  element.scrollIntoView({ block: "nearest" });
  const box = element.getBoundingClientRect();
  return { x: box.x + box.width / 2, y: box.y + box.height / 2 };
}

async function drawPicture(png) {
  const bytes = Uint8Array.from(atob(png), (letter) => letter.charCodeAt(0));
  const picture = await createImageBitmap(new Blob([bytes]));
  window.picture = new OffscreenCanvas(picture.width, picture.height).getContext("2d");
  window.picture.drawImage(picture, 0, 0);
}

const keyCodes = { Enter: 13, Escape: 27, ArrowLeft: 37, ArrowRight: 39 };

// Each page has a storage of its own, and the page tests' date of 1 March 2027.
async function openPage(send, site) {
  const { browserContextId } = await send("Target.createBrowserContext");
  const { targetId } = await send("Target.createTarget", { url: "about:blank", browserContextId });
  const { sessionId } = await send("Target.attachToTarget", { targetId, flatten: true });
  const command = (method, params) => send(method, params, sessionId);
  const call = (code, argument) => `(${code})(${JSON.stringify(argument)})`;
  await command("Page.enable");
  await command("Emulation.setTimezoneOverride", { timezoneId: "UTC" });
  await command("Page.addScriptToEvaluateOnNewDocument", {
    source: call(setClock, "2027-03-01T09:00:00Z"),
  });

  const page = {
    command,
    async run(code, argument) {
      const options = { expression: call(code, argument), awaitPromise: true, returnByValue: true };
      const { result, exceptionDetails } = await command("Runtime.evaluate", options);
      assert.equal(exceptionDetails, undefined);
      return result.value;
    },
    settleWith: (selector) => page.run(settleWith, selector),
    middleOf: (selector) => page.run(middleOf, selector),
    async visit(address) {
      await command("Page.navigate", { url: site + address });
      await page.settleWith("main");
    },
    async click(selector) {
      const click = { ...(await page.middleOf(selector)), button: "left", clickCount: 1 };
      for (const type of ["mousePressed", "mouseReleased"]) {
        await command("Input.dispatchMouseEvent", { type, ...click });
      }
    },
    async press(key) {
      const event = { key, windowsVirtualKeyCode: keyCodes[key], text: key === "Enter" ? "\r" : "" };
      await command("Input.dispatchKeyEvent", { type: "keyDown", ...event });
      await command("Input.dispatchKeyEvent", { type: "keyUp", ...event });
    },
    async pressIn(selector, key) {
      await page.run((selector) => document.querySelector(selector).focus(), selector);
      await page.press(key);
    },
    // Leaves a picture of the window in the page, as the 2D context `window.picture`.
    async takePicture() {
      await page.run(drawPicture, (await command("Page.captureScreenshot")).data);
    },
    close: () => send("Target.disposeBrowserContext", { browserContextId }),
  };

  return page;
}

// Calls `check` with a function that opens a blank page.
export async function withChromium(check) {
  const server = serveSite();
  await once(server, "listening");
  const profile = await mkdtemp(join(tmpdir(), "lattice-wall-"));
  const chromium = startChromium(profile);
  const gone = once(chromium, "close");
  try {
    const send = connectTo(chromium);
    await check(() => openPage(send, `http://127.0.0.1:${server.address().port}`));
  } finally {
    chromium.kill();
    await gone;
    server.close();
    await rm(profile, { recursive: true, force: true, maxRetries: 10 });
  }
}
