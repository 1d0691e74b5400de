#!/usr/bin/env node
// Checks that the built page can be played on a phone whose browser has a large font. A page test
// can't set that.
import assert from "node:assert/strict";
import { setTimeout as sleep } from "node:timers/promises";
import { withChromium } from "./chromium.mjs";
import { play, slowWayOn28February } from "./keyboard.mjs";
import { areTagsApart, expectWhole } from "./layout.mjs";
import { setPhone, slide, tap } from "./phone.mjs";

function textOf(page, selector) {
  return page.run((selector) => document.querySelector(selector).textContent, selector);
}

async function checkControls(page) {
  await setPhone(page, 24, 390, 800);
  await page.visit("/#day=2027-02-28");
  await tap(page, "#strip-0");
  await page.settleWith(".ruler");
  await expectWhole(page);
  assert(await page.run(areTagsApart));
  await slide(page, await page.middleOf("#strip-0"), -26, 0);
  assert.equal(await textOf(page, "#moves"), "1");
}

// The first round of days has all of the daily walls.
async function checkEveryWallsTags(page) {
  await setPhone(page, 24, 390, 800);
  await page.visit("/");
  await page.run(() => (Date.now = () => Date.parse("2028-03-01")));
  for (let level = 1; level <= 12; level++) {
    await page.press("l");
    await page.pressIn(`#level-${level}`, "Enter");
    assert.match(await textOf(page, "h2"), new RegExp(`^${level}\\.`));
    assert(await page.run(areTagsApart), `Level ${level} has tags that overlap.`);
  }

  for (let day = 1; day <= 378; day++) {
    const date = new Date(Date.UTC(2027, 0, day));
    await page.visit(`/#day=${date.toISOString().slice(0, 10)}`);
    assert.match(await textOf(page, "h2"), new RegExp(` ${date.getUTCDate()} `));
    assert(await page.run(areTagsApart), `${date.toISOString()} has tags that overlap.`);
  }
}

// A drag on the wall moves neither the page nor its buttons, and one on the scenery scrolls.
async function checkScrolling(page) {
  await setPhone(page, 24, 800, 390);
  await page.visit("/");
  const placeOfHint = () => page.run(() => document.querySelector(".buttons").offsetTop);
  const before = await placeOfHint();
  const brace = await page.middleOf("#brace-0");
  const free = await page.middleOf(".cell:nth-child(2)");
  await slide(page, brace, free.x - brace.x, free.y - brace.y);
  await page.settleWith('[aria-label="Brace at C and F"]');
  await slide(page, await page.middleOf("#brace-0"), 0, -150);
  await page.settleWith(".refused");
  assert.deepEqual([await page.run(() => scrollY), await placeOfHint()], [0, before]);
  await slide(page, { x: 60, y: 300 }, 0, -150);
  await page.settleWith("main");
  assert((await page.run(() => scrollY)) > 50, "The scenery doesn't scroll the page.");
}

// The pauses keep a tap from being taken for the second of a double click.
async function checkFinish(page, width, height) {
  await setPhone(page, 24, width, height);
  await page.visit("/#day=2027-02-28");
  await play(page, slowWayOn28February);
  assert.match(await textOf(page, ".message"), /^On the cart in 9 moves/);
  await expectWhole(page);
  const offer = await page.middleOf("#show-how");
  await tap(page, "#show-how");
  await page.settleWith("progress");
  assert.deepEqual(await page.middleOf("#show-how"), offer);
  await sleep(600);
  await tap(page, "#show-how");
  await page.settleWith(".result");
  await sleep(600);
  await tap(page, ".tray .primary");
  await sleep(600);
  assert.match(await textOf(page, "main"), /Copied your result|wouldn't copy your result/);
  await page.press("Escape");
  await tap(page, ".tray button");
  await page.settleWith(".swinger");
}

await withChromium(async (openPage) => {
  for (const check of [checkControls, checkEveryWallsTags, checkScrolling]) {
    await check(await openPage());
  }

  for (const [width, height] of [[390, 664], [320, 568], [800, 390]]) {
    await checkFinish(await openPage(), width, height);
  }
});
