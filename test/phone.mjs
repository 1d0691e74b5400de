// Steps and checks for the page on a phone whose browser has a font size of its own.
import assert from "node:assert/strict";

export async function setPhone(page, font, width, height) {
  await page.command("Page.setFontSizes", { fontSizes: { standard: font } });
  await page.command("Emulation.setTouchEmulationEnabled", { enabled: true });
  const metrics = { width, height, deviceScaleFactor: 1, mobile: true };
  await page.command("Emulation.setDeviceMetricsOverride", metrics);
  await page.command("Emulation.setEmulatedMedia", {
    features: [{ name: "prefers-reduced-motion", value: "reduce" }],
  });

  page.phone = { font, width, name: `${width} by ${height}, at ${font} pixels` };
}

function touch(page, type, ...touchPoints) {
  return page.command("Input.dispatchTouchEvent", { type, touchPoints });
}

export async function slide(page, from, across, down) {
  await touch(page, "touchStart", from);
  for (const part of [0.25, 0.5, 0.75, 1]) {
    await touch(page, "touchMove", { x: from.x + part * across, y: from.y + part * down });
  }

  await touch(page, "touchEnd");
}

export async function tap(page, selector) {
  await touch(page, "touchStart", await page.middleOf(selector));
  await touch(page, "touchEnd");
}

// Makes moves by keyboard. "A-1" swings strip A a notch left, and "AD>BD" moves a brace.
export async function play(page, moves) {
  for (const move of moves.split(" ")) {
    if (move.includes(">")) {
      await page.pressIn(`[aria-label="Brace at ${move[0]} and ${move[1]}"]`, "Enter");
      await page.pressIn(`[aria-label="Move the brace to ${move[3]} and ${move[4]}"]`, "Enter");
      continue;
    }

    const turn = Number(move.slice(1));
    await page.pressIn(`#strip-${"ABCDEFGHIJ".indexOf(move[0])}`, "Enter");
    for (let left = Math.abs(turn); left > 0; left--) {
      await page.press(turn < 0 ? "ArrowLeft" : "ArrowRight");
    }
  }
}

export const slowWayOn28February = "A-1 B-1 C-1 B-4 AD>BD A-1 CF>BE B+3 F+3";

// This runs in the page. It scrolls up or down to each button, set of stars and line of text, and
// names those that are then cut off, covered, or outside the panel that they belong in.
function faults(screenWidth) {
  const root = document.querySelector("dialog") ?? document.querySelector("main");
  const elements = [root, ...root.querySelectorAll("*")];
  const scrolls = (element) => ["auto", "scroll"].includes(getComputedStyle(element).overflowY);
  const scrollers = [document.documentElement, ...elements.filter(scrolls)];
  const found = scrollers
    .filter((scroller) => scroller.scrollWidth > Math.min(scroller.clientWidth, screenWidth))
    .map((scroller) => `${scroller.tagName} scrolls sideways`);

  function isInside({ x, y, right, bottom }, frame) {
    return Math.min(x - frame.x, y - frame.y, frame.right - right, frame.bottom - bottom) > -1;
  }

  function isUncovered(box, element) {
    const inset = Math.min(box.width, box.height) / 3;
    return [box.x + inset, box.right - inset].every((x) => {
      return [box.y + inset, box.bottom - inset].every((y) => {
        const top = document.elementFromPoint(x, y);
        return top && (element.contains(top) || top.contains(element));
      });
    });
  }

  // It tries the middle of the view, and then the bottom, since Today sticks to the top.
  function isWhole(element, boxOf) {
    const scroller = scrollers.findLast((scroller) => scroller.contains(element.parentElement));
    const screen = new DOMRect(0, 0, screenWidth, innerHeight);
    const view = scroller === document.documentElement ? screen : scroller.getBoundingClientRect();
    const panels = ["button", ".score, .tray, dialog, main"].flatMap((panel) => {
      return element.closest(panel) ?? [];
    });

    return [0.5, 1].some((part) => {
      scroller.scrollTop += boxOf().y - view.y - part * (view.height - boxOf().height);
      const frames = [screen, view, ...panels.map((panel) => panel.getBoundingClientRect())];
      return frames.every((frame) => isInside(boxOf(), frame)) && isUncovered(boxOf(), element);
    });
  }

  // The header lets presses through to the scene, which would make its words seem covered.
  const header = document.querySelector("main > header");
  header.style.pointerEvents = "auto";
  const tops = scrollers.map((scroller) => scroller.scrollTop);

  // At the usual font size, a calendar day's stars hang 2 pixels below it, as REVIEWS.md notes.
  const isUsualFont = getComputedStyle(document.documentElement).fontSize === "16px";
  const boxes = `button, textarea, ${isUsualFont ? ".stars:not(.day *)" : ".stars"}`;
  for (const element of elements) {
    if (!element.checkVisibility({ visibilityProperty: true })) continue;
    if (element.closest("svg, .sr-only, [popover]")) continue;
    if (element.matches(boxes) && !isWhole(element, () => element.getBoundingClientRect())) {
      found.push(`[${element.ariaLabel ?? element.textContent}]`);
    }

    for (const text of [...element.childNodes].filter((node) => node instanceof Text)) {
      const range = new Range();
      range.selectNodeContents(text);
      for (const line of text.data.trim() ? [...range.getClientRects()].keys() : []) {
        if (!isWhole(element, () => range.getClientRects()[line])) found.push(text.data);
      }
    }
  }

  header.style.pointerEvents = "";
  scrollers.forEach((scroller, at) => (scroller.scrollTop = tops[at]));
  return [...new Set(found)];
}

export async function expectWhole(page) {
  await page.settleWith("main");
  const font = await page.run(() => getComputedStyle(document.documentElement).fontSize);
  assert.equal(font, `${page.phone.font}px`);
  const found = await page.run(faults, page.phone.width);
  assert.deepEqual(found, [], `At ${page.phone.name}: ${found.join(" | ")}`);
}

// This runs in the page.
export function areTagsApart() {
  const discs = [...document.querySelectorAll(".disc")].map((disc) => disc.getBoundingClientRect());
  const overlap = (one, other) => {
    return one.x < other.right && other.x < one.right && one.y < other.bottom && other.y < one.bottom;
  };

  const isAlone = (disc) => discs.filter((other) => overlap(disc, other)).length === 1;
  return discs.length > 0 && discs.every(isAlone);
}
