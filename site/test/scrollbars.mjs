#!/usr/bin/env node
// No screen scrolls sideways where scrollbars take up room, which they don't in a page test.
import assert from "node:assert/strict";
import { withTab } from "./chromium.mjs";

// The rest have sizes on both sides of each width at which the layout changes.
const windows = [
  [640, 360], [667, 375], [1024, 600], [1280, 720], [1280, 800], [1440, 800],
  ...[320, 639, 640, 760, 761, 959, 960].flatMap(
    width => [240, 480, 799, 1024].map(height => [width, height]),
  ),
];

// This runs in the page. The help has scrollbars of its own.
function measureSpill() {
  const boxes = [...document.querySelectorAll("html, dialog")];
  return Math.max(...boxes.map(box => box.scrollWidth - box.clientWidth));
}

async function checkScreens(tab) {
  const faults = [];

  async function check(screen) {
    for (const [width, height] of windows) {
      await tab.resize(width, height);
      const spill = await tab.run(measureSpill);
      if (spill > 0) faults.push(`${screen} at ${width} by ${height} is ${spill} pixels too wide`);
    }
  }

  await tab.resize(640, 360);
  assert.equal(await tab.run(() => innerWidth - document.documentElement.clientWidth), 15);

  await tab.saveBest("larch", 48, [8, 16, 25, 58, 99, 127, 143, 151]);
  await check("the trailhead");
  await tab.click("How to play");
  await check("the help");
  await tab.click("Got it");
  await tab.click("Rework best trail");
  await tab.press("d");
  await check("the waiting crew");
  await tab.start();
  await check("the climb");
  await tab.press("f");
  await tab.playToSeason();
  await check("the season");
  await tab.press("s");
  await check("the report");
  assert.deepEqual(faults, []);
}

// A touch screen has bigger text and buttons.
for (const enabled of [false, true]) {
  await withTab([], async tab => {
    await tab.send("Emulation.setTouchEmulationEnabled", { enabled });
    await checkScreens(tab);
  });
}
