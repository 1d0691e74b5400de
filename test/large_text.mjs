#!/usr/bin/env node
// Checks that the built page can be played on a phone whose browser has a large font. A page test
// can't set that.
import assert from "node:assert/strict";
import { setTimeout as sleep } from "node:timers/promises";
import { withChromium } from "./chromium.mjs";
import { areTagsApart, expectWhole, play, setPhone, slide, slowWayOn28February, tap } from "./phone.mjs";

const textOf = (page, selector) => page.run((selector) => document.querySelector(selector).textContent, selector);

async function checkControls(page) {
  await setPhone(page, 24, 390, 800);
  await page.visit("/#day=2027-02-28");
  await tap(page, "#strip-0");
  await page.settleWith(".ruler");
  await expectWhole(page);
  assert(await page.run(areTagsApart));
  await slide(page, await page.middleOf("#strip-0"), -26, 0);
  assert.equal(await textOf(page, "#moves"), "1");
}

// The pauses keep a tap from being taken for the second of a double click.
async function checkFinish(page, width, height) {
  await setPhone(page, 24, width, height);
  await page.visit("/#day=2027-02-28");
  await play(page, slowWayOn28February);
  assert.match(await textOf(page, ".message"), /^On the cart in 9 moves/);
  await expectWhole(page);
  await tap(page, "#show-how");
  await page.settleWith("progress");
  await sleep(600);
  await tap(page, "#show-how");
  await page.settleWith(".result");
  await sleep(600);
  await tap(page, ".tray .primary");
  await sleep(600);
  assert.match(await textOf(page, "main"), /Copied your result|wouldn't copy your result/);
  await page.press("Escape");
  await tap(page, ".tray button");
  await page.settleWith(".swinger");
}

await withChromium(async (openPage) => {
  await checkControls(await openPage());
  for (const [width, height] of [[390, 664], [320, 568], [800, 390]]) {
    await checkFinish(await openPage(), width, height);
  }
});
