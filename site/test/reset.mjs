#!/usr/bin/env node
// Resets the browser's graphics, and expects the picture that there would have been without that.
import assert from "node:assert/strict";
import { becomesTrue, withTab } from "./chromium.mjs";

// These put canvases on a GPU that's drawn in software, and keep them there through any resets.
const flags = [
  "--enable-gpu", "--use-gl=angle", "--use-angle=swiftshader", "--enable-unsafe-swiftshader",
  "--ignore-gpu-blocklist", "--enable-gpu-rasterization", "--disable-gpu-process-crash-limit",
];

await withTab(flags, async tab => {
  const pictures = () => tab.run(
    () => [...document.querySelectorAll("main canvas")].map(canvas => canvas.toDataURL()).join(),
  );

  async function expectPictures(expected, where) {
    assert(await becomesTrue(async () => await pictures() === expected), `wrong picture: ${where}`);
  }

  async function reset() {
    await tab.run(() => {
      window.hasReset = false;
      addEventListener("contextrestored", () => hasReset = true, { capture: true, once: true });
    });
    await tab.sendToBrowser("Browser.crashGpuProcess");
    assert(await becomesTrue(() => tab.run(() => hasReset)), "no canvas was reset");
  }

  async function expectToOutlastReset(where) {
    const before = await pictures();
    await reset();
    await expectPictures(before, where);
  }

  await tab.resize(640, 360);
  await tab.click("Marmot Ridge");
  const marmot = await pictures();
  await tab.click("Larch Knob");
  await tab.start();
  await tab.turnAt(8, 16);
  await tab.digTo(20);
  await tab.press("p");
  await expectToOutlastReset("a paused climb");

  await tab.press("p");
  await tab.turnAt(25);
  await tab.playToSeason();
  await tab.press("s");
  assert.deepEqual([await tab.text(".verdict b"), await tab.figure("Dislodged")], ["48%", 103]);

  await tab.click("Higher bend");
  await tab.click("Higher bend");
  assert.match(await tab.text(".bend p"), /^Bend 6 of 8/);
  await expectToOutlastReset("the report");
  await expectToOutlastReset("the report, a second time");

  await tab.click("Next mountain");
  await expectPictures(marmot, "a mountain that was shown before the resets");
});
