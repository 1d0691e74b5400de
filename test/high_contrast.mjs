#!/usr/bin/env node
// Checks, in pictures of the built page, that forced colors hide nothing. A page test can't turn
// them on.
import assert from "node:assert/strict";
import { withChromium } from "./chromium.mjs";

// These are WCAG's least contrasts.
const forText = 4.5;
const forMarks = 3;

// This runs in the page. It measures whatever stands out from the commonest color in each match.
function inkIn(selector) {
  const linear = (part) => (part <= 10 ? part / 3294 : ((part + 14) / 269) ** 2.4);
  return [...document.querySelectorAll(selector)].map((element) => {
    const range = new Range();
    range.selectNodeContents(element);
    const box = (element.textContent ? range : element).getBoundingClientRect();
    const { data, width } = picture.getImageData(box.x, box.y, box.width || 1, box.height || 1);
    const lights = Array.from({ length: data.length / 4 }, (_, at) => {
      const [red, green, blue] = [...data.slice(4 * at, 4 * at + 3)].map(linear);
      return 0.05 + 0.2126 * red + 0.7152 * green + 0.0722 * blue;
    });

    const alike = [...Map.groupBy(lights, (light) => light).values()];
    const [ground] = alike.sort((one, other) => other.length - one.length)[0];
    const contrasts = lights.map((light) => Math.max(light / ground, ground / light));
    const inked = [...contrasts.keys()].filter((at) => contrasts[at] > 2);
    const count = (place) => new Set(inked.map(place)).size;
    return {
      name: element.textContent || element.outerHTML,
      contrast: contrasts.reduce((most, contrast) => Math.max(most, contrast)),
      width: count((at) => at % width),
      height: count((at) => Math.floor(at / width)),
    };
  });
}

async function setColors(page, forced, theme) {
  const features = [
    { name: "forced-colors", value: forced },
    { name: "prefers-color-scheme", value: theme },
    { name: "prefers-reduced-motion", value: "reduce" },
  ];

  await page.command("Emulation.setEmulatedMedia", { features });
}

async function look(page, selector) {
  await page.settleWith(selector);
  await page.takePicture();
  return page.run(inkIn, selector);
}

async function expectPlain(page, selector, least) {
  const [ink] = await look(page, selector);
  assert(ink.contrast >= least, `${selector} has a contrast of ${ink.contrast.toFixed(1)}.`);
  return ink;
}

// The marks differ in size, so telling them apart doesn't depend on the theme's colors.
async function expectFourMarks(page, ruler) {
  const seen = [];
  for (const mark of [":not(.free, .here, .goal)", ".free:not(.here, .goal)", ".goal", ".here"]) {
    const ink = await expectPlain(page, `${ruler} span${mark}`, forMarks);
    for (const other of seen) {
      const difference = Math.hypot(ink.width - other.width, ink.height - other.height);
      assert(difference >= 5, `${ink.name} is too like ${other.name}.`);
    }

    seen.push(ink);
  }
}

async function checkMarks(page) {
  await page.visit("/#day=2027-02-27");
  await page.pressIn("#strip-0", "ArrowLeft");
  await page.visit("/#day=2027-02-28");
  await page.pressIn("#strip-0", "Enter");
  await expectFourMarks(page, ".gauge .ruler");
  await page.press("?");
  await expectFourMarks(page, ".ruler-key .ruler");
  await page.press("Escape");
  await page.press("l");
  await expectPlain(page, "#day-2027-02-27 .unfinished", forMarks);
  await expectPlain(page, ".legend .unfinished", forMarks);
  await expectPlain(page, "#day-2027-02-28 > span", forText);
}

// Any text has to be readable, and so has any mark that the usual colors show.
async function expectNothingHidden(page, theme, part) {
  const leaves = `${part} :not(:has(*), svg *, :disabled, .sr-only)`;
  await setColors(page, "none", theme);
  const usual = await look(page, leaves);
  await setColors(page, "active", theme);
  const hidden = (await look(page, leaves)).filter((ink, at) => {
    return usual[at].contrast > 1.2 && ink.contrast < (ink.name.startsWith("<") ? forMarks : forText);
  });

  assert.deepEqual(hidden.map((ink) => ink.name), [], `These are hidden in the ${theme} theme.`);
}

// Each kind of wall is the open one in turn, with an unfinished game.
async function checkEveryScreen(page, theme) {
  for (const address of ["/", "/#day=2027-03-01", "/#day=2027-02-26"]) {
    await page.visit(address);
    await page.press("h");
    for (const strip of ["#strip-0", "#strip-1"]) await page.pressIn(strip, "ArrowLeft");
    await expectNothingHidden(page, theme, "main");
    await page.press("l");
    await expectNothingHidden(page, theme, "dialog");
    await page.press("Escape");
  }

  await page.press("?");
  await expectNothingHidden(page, theme, "dialog");
}

await withChromium(async (openPage) => {
  for (const theme of ["light", "dark"]) {
    for (const check of [checkEveryScreen, checkMarks]) {
      const page = await openPage();
      await setColors(page, "active", theme);
      await check(page, theme);
      await page.close();
    }
  }
});
