// Ways to reset the browser's graphics and compare pictures, which the scripts share.
import assert from "node:assert/strict";
import { becomesTrue } from "./chromium.mjs";

// These put canvases on a GPU that's drawn in software, and keep them there through any resets. The
// last has it smooth edges in a way that's several times as quick.
export const gpuFlags = [
  "--enable-gpu", "--use-gl=angle", "--use-angle=swiftshader", "--enable-unsafe-swiftshader",
  "--ignore-gpu-blocklist", "--enable-gpu-rasterization", "--disable-gpu-process-crash-limit",
  "--msaa_is_slow",
];

// This runs in the page, and returns the pixels of the canvases that it shows, side by side.
function readPixels() {
  const canvases = [...document.querySelectorAll("main canvas")];
  const { width, height } = canvases[0];
  const sheet = new OffscreenCanvas(width * canvases.length, height);
  const pen = sheet.getContext("2d", { willReadFrequently: true });
  canvases.forEach((canvas, place) => pen.drawImage(canvas, width * place, 0));
  return pen.getImageData(0, 0, sheet.width, height).data;
}

// Even with no reset, the GPU may smooth the mountain's outline a little differently from one
// painting to the next. So one value in a thousand may be off, by up to a quarter of its range.
function isAlike(first, second) {
  let differences = 0;
  for (let i = 0; i < first.length; i++) {
    if (Math.abs(first[i] - second[i]) > 64) return false;
    if (first[i] !== second[i]) differences++;
  }

  return first.length === second.length && differences <= first.length / 1000;
}

// Keeps what's shown now in the page, and returns its number.
export const keepPictures = tab => tab.run(`() => (window.kept ??= []).push((${readPixels})()) - 1`);

export async function expectPictures(tab, expected, where) {
  const isRight = () => tab.run(`() => (${isAlike})(kept[${expected}], (${readPixels})())`);
  assert(await becomesTrue(isRight), `wrong picture: ${where}`);
}

// The browser gives the canvases back, blank, about half a second after this returns.
export async function loseGraphics(tab) {
  await tab.run(() => {
    window.isLost = false;
    addEventListener("contextlost", () => isLost = true, { capture: true, once: true });
  });
  await tab.sendToBrowser("Browser.crashGpuProcess");
  assert(await becomesTrue(() => tab.run(() => isLost)), "no canvas was lost");
}

export async function expectToOutlastReset(tab, where) {
  const before = await keepPictures(tab);
  await loseGraphics(tab);
  await expectPictures(tab, before, where);
}
