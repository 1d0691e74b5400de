#!/usr/bin/env node
// Checks, in a picture of the built page, that the slats which will move look unlike all the others.
// A page test can't read the colors of an SVG, so this drives Chromium itself.
import assert from "node:assert/strict";
import { spawn } from "node:child_process";
import { once } from "node:events";
import { mkdtemp, readFile, rm } from "node:fs/promises";
import { createServer } from "node:http";
import { tmpdir } from "node:os";
import { extname, join } from "node:path";

// These are distances between colors whose red, green and blue each go from 0 to 255.
const plainlyDifferent = 100;
const alike = 10;

// On the first level, braces link strip A to B and E.
const linkedToA = "ABE";

function serveSite() {
  const types = { ".html": "text/html", ".js": "text/javascript", ".css": "text/css" };
  return createServer(async (request, response) => {
    const { pathname } = new URL(request.url, "http://127.0.0.1");
    const file = join(process.env.SITE, pathname === "/" ? "index.html" : pathname);
    const body = await readFile(file).catch(() => null);
    response.writeHead(body ? 200 : 404, { "content-type": types[extname(file)] ?? "text/plain" });
    response.end(body);
  }).listen(0, "127.0.0.1");
}

function startChromium(profile) {
  const program = process.env.CHROME_PATH ?? process.env.CHROME ?? "chromium";
  const flags = ["--headless", "--remote-debugging-pipe", `--user-data-dir=${profile}`];

  // Chromium won't start as root with its sandbox on.
  if (process.getuid() === 0) flags.push("--no-sandbox");
  const stdio = ["ignore", "ignore", "ignore", "pipe", "pipe"];
  return spawn(program, [...flags, "--window-size=1280,900"], { stdio, timeout: 120_000 });
}

// Returns a function that sends a DevTools command, and waits for its result.
function connectTo(chromium) {
  const waiting = [];
  let unread = "";
  chromium.stdio[4].setEncoding("utf8").on("data", (text) => {
    const messages = (unread + text).split("\0");
    unread = messages.pop();
    for (const message of messages.map((json) => JSON.parse(json))) waiting[message.id]?.(message);
  });
  chromium.on("exit", () => waiting.forEach((answer) => answer({ error: "Chromium has gone." })));

  return async (method, params, sessionId) => {
    const { result, error } = await new Promise((answer) => {
      const id = waiting.push(answer) - 1;
      chromium.stdio[3].write(`${JSON.stringify({ id, method, params, sessionId })}\0`);
    });
    assert.equal(error, undefined);
    return result;
  };
}

async function openPage(send, url) {
  const { targetId } = await send("Target.createTarget", { url: "about:blank" });
  const { sessionId } = await send("Target.attachToTarget", { targetId, flatten: true });
  const command = (method, params) => send(method, params, sessionId);
  const run = async (code, argument) => {
    const expression = `(${code})(${JSON.stringify(argument)})`;
    const options = { expression, awaitPromise: true, returnByValue: true };
    const { result, exceptionDetails } = await command("Runtime.evaluate", options);
    assert.equal(exceptionDetails, undefined);
    return result.value;
  };

  await command("Page.navigate", { url });
  return { command, run };
}

// The next three functions run in the page.
async function settleWith(selector) {
  do await new Promise(requestAnimationFrame);
  while (
    !document.querySelector(selector) ||
    document.getAnimations().some((animation) => animation instanceof CSSTransition)
  );
}

function middleOf(selector) {
  const box = document.querySelector(selector).getBoundingClientRect();
  return { x: box.x + box.width / 2, y: box.y + box.height / 2 };
}

// Each slat is read three tenths of the way along, which is clear of its pins and of any tag.
async function slatsIn(png) {
  const bytes = Uint8Array.from(atob(png), (letter) => letter.charCodeAt(0));
  const picture = await createImageBitmap(new Blob([bytes]));
  const pen = new OffscreenCanvas(picture.width, picture.height).getContext("2d");
  pen.drawImage(picture, 0, 0);
  return [...document.querySelectorAll(".slats .wood")].map((slat) => {
    const onSlat = slat.getPointAtLength(0.3 * slat.getTotalLength());
    const { x, y } = onSlat.matrixTransform(slat.getScreenCTM());
    const color = [...pen.getImageData(x, y, 1, 1).data].slice(0, 3);
    return { strip: "ABCDEFGH"[slat.closest(".slats").dataset.strip], color };
  });
}

async function drawnSlats(page) {
  return page.run(slatsIn, (await page.command("Page.captureScreenshot")).data);
}

function distance(one, other) {
  return Math.hypot(...one.color.map((part, at) => part - other.color[at]));
}

async function checkHighlight(page) {
  await page.run(settleWith, "#strip-0");
  const before = await drawnSlats(page);
  const click = { ...(await page.run(middleOf, "#strip-0")), button: "left", clickCount: 1 };
  for (const type of ["mousePressed", "mouseReleased"]) {
    await page.command("Input.dispatchMouseEvent", { type, ...click });
  }

  await page.run(settleWith, ".ruler");
  const after = await drawnSlats(page);
  const moving = after.filter((slat) => linkedToA.includes(slat.strip));
  const staying = after.filter((slat) => !moving.includes(slat));
  assert.deepEqual([moving.length, staying.length], [8, 14]);
  for (const other of staying) {
    assert(distance(other, before[after.indexOf(other)]) < alike, `${other.strip} has changed.`);
    for (const slat of moving) {
      const sentence = `${slat.strip} is ${slat.color}, too like ${other.strip}'s ${other.color}.`;
      assert(distance(slat, other) > plainlyDifferent, sentence);
    }
  }
}

const server = serveSite();
await once(server, "listening");
const profile = await mkdtemp(join(tmpdir(), "lit-slats-"));
const chromium = startChromium(profile);
const gone = once(chromium, "close");
try {
  const url = `http://127.0.0.1:${server.address().port}/`;
  await checkHighlight(await openPage(connectTo(chromium), url));
} finally {
  chromium.kill();
  await gone;
  server.close();
  await rm(profile, { recursive: true, force: true, maxRetries: 10 });
}
