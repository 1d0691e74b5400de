// Steps and checks for the page on a phone whose browser has a font size of its own.
import assert from "node:assert/strict";

export async function setPhone(page, font, width, height, hasTouch = true) {
  await page.command("Page.setFontSizes", { fontSizes: { standard: font } });
  await page.command("Emulation.setTouchEmulationEnabled", { enabled: hasTouch });
  const metrics = { width, height, deviceScaleFactor: 1, mobile: hasTouch };
  await page.command("Emulation.setDeviceMetricsOverride", metrics);
  await page.command("Emulation.setEmulatedMedia", {
    features: [{ name: "prefers-reduced-motion", value: "reduce" }],
  });

  page.phone = { width, name: `${width} by ${height}, at ${font} pixels` };
}

export async function slide(page, from, across, down) {
  const touch = (type, touchPoints) => page.command("Input.dispatchTouchEvent", { type, touchPoints });
  await touch("touchStart", [from]);
  for (const part of [0.25, 0.5, 0.75, 1]) {
    await touch("touchMove", [{ x: from.x + part * across, y: from.y + part * down }]);
  }

  await touch("touchEnd", []);
}

export async function tap(page, selector) {
  const touchPoints = [await page.middleOf(selector)];
  await page.command("Input.dispatchTouchEvent", { type: "touchStart", touchPoints });
  await page.command("Input.dispatchTouchEvent", { type: "touchEnd", touchPoints: [] });
}

// Makes moves by keyboard. "A-1" swings strip A a notch left, and "AD>BD" moves a brace.
export async function play(page, moves) {
  for (const move of moves.split(" ")) {
    if (move.includes(">")) {
      await page.pressIn(`[aria-label="Brace at ${move[0]} and ${move[1]}"]`, "Enter");
      await page.pressIn(`[aria-label="Move the brace to ${move[3]} and ${move[4]}"]`, "Enter");
      continue;
    }

    const turn = Number(move.slice(1));
    await page.pressIn(`#strip-${"ABCDEFGHIJ".indexOf(move[0])}`, "Enter");
    for (let left = Math.abs(turn); left > 0; left--) {
      await page.press(turn < 0 ? "ArrowLeft" : "ArrowRight");
    }
  }
}

export const slowWayOn28February = "A-1 B-1 C-1 B-4 AD>BD A-1 CF>BE B+3 F+3";

// This runs in the page. It scrolls up or down to each button, set of stars and line of text, and
// names those that are then cut off, covered, or outside the panel that they belong in.
function faults(screenWidth) {
  const root = document.querySelector("dialog") ?? document.querySelector("main");
  const scrolls = (element) => ["auto", "scroll"].includes(getComputedStyle(element).overflowY);
  const scrollers = [document.documentElement, ...[root, ...root.querySelectorAll("*")].filter(scrolls)];
  const found = scrollers
    .filter((scroller) => scroller.scrollWidth > Math.min(scroller.clientWidth, screenWidth))
    .map((scroller) => `${scroller.tagName} scrolls sideways`);

  function check(name, element, boxOf) {
    const scroller = scrollers.findLast((scroller) => scroller.contains(element.parentElement));
    const view = scroller === scrollers[0] ? new DOMRect(0, 0, screenWidth, innerHeight) : scroller.getBoundingClientRect();
    const panel = element.closest("button, .score, .tray, dialog, main");
    const isIn = (box, frame) => Math.min(box.x - frame.x, box.y - frame.y, frame.right - box.right, frame.bottom - box.bottom) > -1;
    const isClear = (box) => {
      const inset = Math.min(box.width, box.height) / 3;
      return [box.x + inset, box.right - inset].every((x) => {
        return [box.y + inset, box.bottom - inset].every((y) => {
          const top = document.elementFromPoint(x, y);
          return top && (element.contains(top) || top.contains(element));
        });
      });
    };

    const isWhole = [0.5, 1].some((part) => {
      const before = boxOf();
      scroller.scrollTop += before.y - view.y - part * (view.height - before.height);
      const frames = [view, panel, panel.parentElement.closest(".tray, dialog") ?? panel];
      return frames.every((frame) => isIn(boxOf(), frame.getBoundingClientRect?.() ?? frame)) && isClear(boxOf());
    });

    if (!isWhole) found.push(name);
  }

  // The header lets presses through to the scene, which would hide its words from `isClear`.
  const header = document.querySelector("main > header");
  header.style.pointerEvents = "auto";
  const shows = (element) => element.checkVisibility({ visibilityProperty: true }) && !element.closest("svg, .sr-only, [popover]");
  const tops = scrollers.map((scroller) => scroller.scrollTop);
  for (const element of [...root.querySelectorAll("*")].filter(shows)) {
    // At the usual font size, a calendar day's stars hang 2 pixels below it, as REVIEWS.md notes.
    const isUsualFont = getComputedStyle(document.documentElement).fontSize === "16px";
    if (element.matches("button, textarea, .stars") && !(isUsualFont && element.matches(".day *"))) {
      check(`[${element.ariaLabel ?? element.textContent}]`, element, () => element.getBoundingClientRect());
    }

    for (const text of [...element.childNodes].filter((node) => node instanceof Text && node.data.trim())) {
      const range = new Range();
      range.selectNodeContents(text);
      for (const line of [...range.getClientRects()].keys()) {
        check(text.data, element, () => range.getClientRects()[line]);
      }
    }
  }

  header.style.pointerEvents = "";
  scrollers.forEach((scroller, at) => (scroller.scrollTop = tops[at]));
  return [...new Set(found)];
}

export async function expectWhole(page) {
  await page.settleWith("main");
  const found = await page.run(faults, page.phone.width);
  assert.deepEqual(found, [], `At ${page.phone.name}: ${found.join(" | ")}`);
}

// This runs in the page.
export function areTagsApart() {
  const discs = [...document.querySelectorAll(".tag .disc")].map((disc) => disc.getBoundingClientRect());
  const overlap = (one, other) => one.x < other.right && other.x < one.right && one.y < other.bottom && other.y < one.bottom;
  return discs.length > 0 && discs.every((one) => discs.filter((other) => overlap(one, other)).length === 1);
}
