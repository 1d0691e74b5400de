#!/usr/bin/env node
// Checks that every button and line of text is whole and uncovered, on each of the page's screens,
// for phones and fonts from the smallest to the largest.
import { withChromium } from "./chromium.mjs";
import { play, slowWayOn28February } from "./keyboard.mjs";
import { expectWhole } from "./layout.mjs";
import { setPhone } from "./phone.mjs";

const fonts = [16, 17, 20, 24];
const upright = [[320, 568], [390, 664], [390, 800], [430, 932]];
const sizes = upright.flatMap(([width, height]) => [[width, height], [height, width]]);

async function expectWholeOnEveryPhone(page) {
  for (const font of fonts) {
    for (const [width, height] of sizes) {
      await setPhone(page, font, width, height);
      await expectWhole(page);
    }
  }
}

// Each goes on from the one before, and has the longest words of its kind.
const screens = {
  "a newcomer's day": (page) => page.visit("/#day=2027-02-24"),
  "a brace in hand": (page) => page.pressIn("#brace-0", "Enter"),
  "a link with no wall": (page) => page.visit("/#day=2027-11-30"),
  "a refused swing": (page) => play(page, "A-9"),
  "a level's finish": async (page) => {
    await page.press("r");
    await play(page, "A-1 C-2 A-1 D+2 F+2");
  },
  "a day's finish": async (page) => {
    await page.visit("/#day=2027-02-28");
    await play(page, slowWayOn28February);
  },
  "the Share sheet": async (page) => {
    await page.run(() => (navigator.clipboard.writeText = () => Promise.reject(new Error())));
    await page.click(".tray .primary");
    await page.settleWith("dialog");
  },
  "Show me how": async (page) => {
    await page.press("Escape");
    await page.pressIn("#show-how", "Enter");
    await page.settleWith("progress");
  },
  "the Levels sheet": async (page) => {
    await page.press("r");
    await play(page, "A-1");
    await page.press("l");
    await page.settleWith("dialog");
  },
  "How to play": async (page) => {
    await page.press("Escape");
    await page.press("?");
    await page.settleWith("dialog");
  },
};

await withChromium(async (openPage) => {
  const page = await openPage();
  for (const [name, show] of Object.entries(screens)) {
    try {
      await show(page);
      await expectWholeOnEveryPhone(page);
    } catch (cause) {
      throw new Error(`The screen "${name}" failed. ${cause.message}`, { cause });
    }
  }
});
