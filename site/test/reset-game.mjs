#!/usr/bin/env node
// A game goes on through resets of the browser's graphics, with the same pictures and score.
import assert from "node:assert/strict";
import { withTab } from "./chromium.mjs";
import { expectPictures, expectToOutlastReset, gpuFlags, keepPictures } from "./graphics.mjs";

await withTab(gpuFlags, async tab => {
  await tab.resize(640, 360);
  await tab.click("Marmot Ridge");
  const marmot = await keepPictures(tab);
  await tab.click("Larch Knob");
  await tab.start();
  await tab.turnAt(8, 16);
  await tab.digTo(20);
  await tab.press("p");
  await expectToOutlastReset(tab, "a paused climb");

  await tab.press("p");
  await tab.turnAt(25);
  await tab.playToSeason();
  await tab.press("s");
  assert.deepEqual([await tab.text(".verdict b"), await tab.figure("Dislodged")], ["48%", 103]);

  await tab.click("Higher bend");
  await tab.click("Higher bend");
  assert.match(await tab.text(".bend p"), /^Bend 6 of 8/);
  await expectToOutlastReset(tab, "the report");
  await expectToOutlastReset(tab, "the report, a second time");

  await tab.click("Next mountain");
  await expectPictures(tab, marmot, "a mountain that was shown before the resets");
});
