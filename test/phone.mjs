// Makes the window a phone whose browser has a font size of its own, and touches its screen.

export async function setPhone(page, font, width, height) {
  await page.command("Page.setFontSizes", { fontSizes: { standard: font } });
  await page.command("Emulation.setTouchEmulationEnabled", { enabled: true });
  const metrics = { width, height, deviceScaleFactor: 1, mobile: true };
  await page.command("Emulation.setDeviceMetricsOverride", metrics);
  await page.command("Emulation.setEmulatedMedia", {
    features: [{ name: "prefers-reduced-motion", value: "reduce" }],
  });

  page.phone = { font, width, name: `${width} by ${height}, at ${font} pixels` };
}

function touch(page, type, ...touchPoints) {
  return page.command("Input.dispatchTouchEvent", { type, touchPoints });
}

export async function slide(page, from, across, down) {
  await touch(page, "touchStart", from);
  for (const part of [0.25, 0.5, 0.75, 1]) {
    await touch(page, "touchMove", { x: from.x + part * across, y: from.y + part * down });
  }

  await touch(page, "touchEnd");
}

export async function tap(page, selector) {
  await touch(page, "touchStart", await page.middleOf(selector));
  await touch(page, "touchEnd");
}
