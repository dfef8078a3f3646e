#!/usr/bin/env node
// No screen scrolls sideways where scrollbars take up room, which they don't in a page test.
import assert from "node:assert/strict";
import { withTab } from "./chromium.mjs";

const windows = [[640, 360], [667, 375], [1024, 600], [1280, 720], [1280, 800], [1440, 800]];

await withTab([], async tab => {
  const faults = [];

  async function check(screen) {
    for (const [width, height] of windows) {
      await tab.resize(width, height);
      const spill = await tab.run(() => {
        const page = document.documentElement;
        return page.scrollWidth - page.clientWidth;
      });
      if (spill > 0) faults.push(`${screen} at ${width} by ${height} is ${spill} pixels too wide`);
    }
  }

  await tab.resize(640, 360);
  assert.equal(await tab.run(() => innerWidth - document.documentElement.clientWidth), 15);

  await tab.saveBest("larch", 48, [8, 16, 25, 58, 99, 127, 143, 151]);
  await check("the trailhead");
  await tab.start();
  await check("the climb");
  await tab.press("f");
  await tab.playToSeason();
  await check("the season");
  await tab.press("s");
  await check("the report");
  assert.deepEqual(faults, []);
});
