#!/usr/bin/env node
// Resets the browser's graphics, and expects the picture that there would have been without that.
import assert from "node:assert/strict";
import { becomesTrue, withTab } from "./chromium.mjs";

// These put canvases on a GPU that's drawn in software, and keep them there through any resets.
const flags = [
  "--enable-gpu", "--use-gl=angle", "--use-angle=swiftshader", "--enable-unsafe-swiftshader",
  "--ignore-gpu-blocklist", "--enable-gpu-rasterization", "--disable-gpu-process-crash-limit",
];

await withTab(flags, async tab => {
  const pictures = () => tab.run(
    () => [...document.querySelectorAll("main canvas")].map(canvas => canvas.toDataURL()).join(),
  );

  async function expectPictures(expected, where) {
    assert(await becomesTrue(async () => await pictures() === expected), `wrong picture: ${where}`);
  }

  // The browser gives the canvases back, blank, about half a second after this returns.
  async function loseGraphics() {
    await tab.run(() => {
      window.isLost = false;
      addEventListener("contextlost", () => isLost = true, { capture: true, once: true });
    });
    await tab.sendToBrowser("Browser.crashGpuProcess");
    assert(await becomesTrue(() => tab.run(() => isLost)), "no canvas was lost");
  }

  async function expectToOutlastReset(where) {
    const before = await pictures();
    await loseGraphics();
    await expectPictures(before, where);
  }

  await tab.resize(640, 360);
  await tab.click("Marmot Ridge");
  const marmot = await pictures();
  await tab.click("Larch Knob");
  await tab.start();
  await tab.turnAt(8, 16);
  await tab.digTo(20);
  await tab.press("p");
  await expectToOutlastReset("a paused climb");

  await tab.press("p");
  await tab.turnAt(25);
  await tab.playToSeason();
  await tab.press("s");
  assert.deepEqual([await tab.text(".verdict b"), await tab.figure("Dislodged")], ["48%", 103]);

  await tab.click("Higher bend");
  await tab.click("Higher bend");
  assert.match(await tab.text(".bend p"), /^Bend 6 of 8/);
  await expectToOutlastReset("the report");
  await expectToOutlastReset("the report, a second time");

  await tab.click("Next mountain");
  await expectPictures(marmot, "a mountain that was shown before the resets");

  // Every other screen. The clock is held, so nothing but the reset can have one drawn again.
  await tab.click("Larch Knob");
  await expectToOutlastReset("the trailhead");
  const trailhead = await pictures();
  await tab.click("Rework best trail");
  const report = await pictures();
  await tab.press("d");
  await expectToOutlastReset("the waiting crew");
  await tab.start();
  await expectToOutlastReset("a climb");
  await tab.press("f");
  await expectToOutlastReset("the summit");
  await tab.playToSeason();
  await expectToOutlastReset("the season");
  await tab.press("s");
  await tab.press("r");

  // A canvas that appears during a reset is never told of it, but the mountain's painting is lost.
  for (const [label, expected] of [
    ["Marmot Ridge", marmot],
    ["Larch Knob", trailhead],
    ["Rework best trail", report],
    ["Try again", trailhead],
  ]) {
    await loseGraphics();
    await tab.click(label);
    await expectPictures(expected, `${label} during a reset`);
  }
});
