#!/usr/bin/env node
// Each screen outlasts a reset of the browser's graphics, with the clock held so that nothing moves.
import { withTab } from "./chromium.mjs";
import {
  expectPictures, expectToOutlastReset, gpuFlags, keepPictures, loseGraphics,
} from "./graphics.mjs";

await withTab(gpuFlags, async tab => {
  await tab.resize(640, 360);
  await tab.saveBest("larch", 48, [8, 16, 25, 58, 99, 127, 143, 151]);
  await tab.click("Marmot Ridge");
  const marmot = await keepPictures(tab);
  await tab.click("Larch Knob");
  await expectToOutlastReset(tab, "the trailhead");
  const trailhead = await keepPictures(tab);
  await tab.click("Rework best trail");
  const report = await keepPictures(tab);
  await tab.press("d");
  await expectToOutlastReset(tab, "the waiting crew");
  await tab.start();
  await expectToOutlastReset(tab, "a climb");
  await tab.press("f");
  await expectToOutlastReset(tab, "the summit");
  await tab.playToSeason();
  await expectToOutlastReset(tab, "the season");
  await tab.press("s");
  await tab.press("r");

  // A canvas that appears during a reset is never told of it, but the mountain's painting is lost.
  for (const [label, expected] of [
    ["Marmot Ridge", marmot],
    ["Larch Knob", trailhead],
    ["Rework best trail", report],
    ["Try again", trailhead],
  ]) {
    await loseGraphics(tab);
    await tab.click(label);
    await expectPictures(tab, expected, `${label} during a reset`);
  }
});
