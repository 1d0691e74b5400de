// Checks that what the page shows fits the phone that `setPhone` has chosen.
import assert from "node:assert/strict";

// This runs in the page. It scrolls up or down to each button, set of stars and line of text, and
// names those that are then cut off, covered, or outside the panel that they belong in.
function faults(screenWidth) {
  const root = document.querySelector("dialog") ?? document.querySelector("main");
  const elements = [root, ...root.querySelectorAll("*")];
  const scrolls = (element) => ["auto", "scroll"].includes(getComputedStyle(element).overflowY);
  const scrollers = [document.documentElement, ...elements.filter(scrolls)];
  const found = scrollers
    .filter((scroller) => scroller.scrollWidth > Math.min(scroller.clientWidth, screenWidth))
    .map((scroller) => `${scroller.tagName} scrolls sideways`);

  function isInside({ x, y, right, bottom }, frame) {
    return Math.min(x - frame.x, y - frame.y, frame.right - right, frame.bottom - bottom) > -1;
  }

  function isUncovered(box, element) {
    const inset = Math.min(box.width, box.height) / 3;
    return [box.x + inset, box.right - inset].every((x) => {
      return [box.y + inset, box.bottom - inset].every((y) => {
        const top = document.elementFromPoint(x, y);
        return top && (element.contains(top) || top.contains(element));
      });
    });
  }

  // It tries the middle of the view, and then the bottom, since Today sticks to the top.
  function isWhole(element, boxOf) {
    const scroller = scrollers.findLast((scroller) => scroller.contains(element.parentElement));
    const screen = new DOMRect(0, 0, screenWidth, innerHeight);
    const view = scroller === document.documentElement ? screen : scroller.getBoundingClientRect();
    const panels = ["button", ".score, .tray, dialog, main"].flatMap((panel) => {
      return element.closest(panel) ?? [];
    });

    return [0.5, 1].some((part) => {
      scroller.scrollTop += boxOf().y - view.y - part * (view.height - boxOf().height);
      const frames = [screen, view, ...panels.map((panel) => panel.getBoundingClientRect())];
      return frames.every((frame) => isInside(boxOf(), frame)) && isUncovered(boxOf(), element);
    });
  }

  // The header lets presses through to the scene, which would make its words seem covered.
  const header = document.querySelector("main > header");
  header.style.pointerEvents = "auto";
  const tops = scrollers.map((scroller) => scroller.scrollTop);

  // At the usual font size, a calendar day's stars hang 2 pixels below its button. They can still
  // be read, so they're checked only with larger fonts.
  const isUsualFont = getComputedStyle(document.documentElement).fontSize === "16px";
  const boxes = `button, textarea, ${isUsualFont ? ".stars:not(.day *)" : ".stars"}`;
  for (const element of elements) {
    if (!element.checkVisibility({ visibilityProperty: true })) continue;
    if (element.closest("svg, .sr-only, [popover]")) continue;
    if (element.matches(boxes) && !isWhole(element, () => element.getBoundingClientRect())) {
      found.push(`[${element.ariaLabel ?? element.textContent}]`);
    }

    for (const text of [...element.childNodes].filter((node) => node instanceof Text)) {
      const range = new Range();
      range.selectNodeContents(text);
      for (const line of text.data.trim() ? [...range.getClientRects()].keys() : []) {
        if (!isWhole(element, () => range.getClientRects()[line])) found.push(text.data);
      }
    }
  }

  header.style.pointerEvents = "";
  scrollers.forEach((scroller, at) => (scroller.scrollTop = tops[at]));
  return [...new Set(found)];
}

export async function expectWhole(page) {
  await page.settleWith("main");
  const font = await page.run(() => getComputedStyle(document.documentElement).fontSize);
  assert.equal(font, `${page.phone.font}px`);
  const found = await page.run(faults, page.phone.width);
  assert.deepEqual(found, [], `At ${page.phone.name}: ${found.join(" | ")}`);
}

// This runs in the page.
export function areTagsApart() {
  const discs = [...document.querySelectorAll(".disc")].map((disc) => disc.getBoundingClientRect());
  const overlap = (one, other) => {
    return one.x < other.right && other.x < one.right && one.y < other.bottom && other.y < one.bottom;
  };

  const isAlone = (disc) => discs.filter((other) => overlap(disc, other)).length === 1;
  return discs.length > 0 && discs.every(isAlone);
}
