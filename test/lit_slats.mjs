#!/usr/bin/env node
// Checks, in a picture of the built page, that the slats which will move look unlike all the others.
// A page test can't read the colors of an SVG, so this drives Chromium itself.
import assert from "node:assert/strict";
import { withChromium } from "./chromium.mjs";

// These are distances between colors whose red, green and blue each go from 0 to 255.
const plainlyDifferent = 100;
const alike = 10;

// On the first level, braces link strip A to B and E.
const linkedToA = "ABE";

// Each slat is read three tenths of the way along, which is clear of its pins and of any tag.
function slatsInPicture() {
  return [...document.querySelectorAll(".slats .wood")].map((slat) => {
    const onSlat = slat.getPointAtLength(0.3 * slat.getTotalLength());
    const { x, y } = onSlat.matrixTransform(slat.getScreenCTM());
    const color = [...picture.getImageData(x, y, 1, 1).data].slice(0, 3);
    return { strip: "ABCDEFGH"[slat.closest(".slats").dataset.strip], color };
  });
}

async function drawnSlats(page) {
  await page.takePicture();
  return page.run(slatsInPicture);
}

function distance(one, other) {
  return Math.hypot(...one.color.map((part, at) => part - other.color[at]));
}

async function checkHighlight(page) {
  await page.visit("/");
  const before = await drawnSlats(page);
  await page.click("#strip-0");
  await page.settleWith(".ruler");
  const after = await drawnSlats(page);
  const moving = after.filter((slat) => linkedToA.includes(slat.strip));
  const staying = after.filter((slat) => !moving.includes(slat));
  assert.deepEqual([moving.length, staying.length], [8, 14]);
  for (const other of staying) {
    assert(distance(other, before[after.indexOf(other)]) < alike, `${other.strip} has changed.`);
    for (const slat of moving) {
      const sentence = `${slat.strip} is ${slat.color}, too like ${other.strip}'s ${other.color}.`;
      assert(distance(slat, other) > plainlyDifferent, sentence);
    }
  }
}

await withChromium(async (openPage) => checkHighlight(await openPage()));
