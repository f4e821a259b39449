#!/usr/bin/env node
// After the browser resets its graphics, the halls come back by themselves, just as they were.
import assert from "node:assert/strict";
import { test } from "node:test";
import { withMuseum } from "./museum.mjs";

// With these, Chromium accelerates a canvas as it would with a graphics card.
const flags = [
  "--use-gl=angle", "--use-angle=swiftshader", "--enable-gpu", "--enable-gpu-rasterization",
  "--ignore-gpu-blocklist", "--enable-unsafe-swiftshader", "--disable-gpu-process-crash-limit",
  "--force-prefers-reduced-motion",
];

// A PNG of the whole window once it's still, in base64.
async function look(museum) {
  let [before, now] = [0, 1];
  while (before !== now) {
    await museum.frames(5);
    const { data } = await museum.send("Page.captureScreenshot", { optimizeForSpeed: true });
    [before, now] = [now, data];
  }

  return now;
}

// How many of two looks' color values differ by more than rounding. A new graphics process
// sometimes rounds the smoothed edge of a shape the other way.
function differences(museum, ...looks) {
  return museum.run(async looks => {
    const [first, second] = await Promise.all(looks.map(async png => {
      const image = await createImageBitmap(new Blob([Uint8Array.from(atob(png), it => it.charCodeAt(0))]));
      const pen = new OffscreenCanvas(image.width, image.height).getContext("2d", { willReadFrequently: true });
      pen.drawImage(image, 0, 0);
      return pen.getImageData(0, 0, image.width, image.height).data;
    }));

    return first.filter((value, i) => Math.abs(value - second[i]) > 2).length;
  }, looks);
}

async function expectToSee(museum, expected) {
  assert.equal(await differences(museum, await look(museum), expected), 0);
}

async function resetGraphics(museum, meanwhile = () => {}) {
  await museum.run(() => {
    const halls = document.querySelector("#halls");
    window.lost = new Promise(resolve => halls.addEventListener("contextlost", () => resolve()));
    window.restored = new Promise(resolve => halls.addEventListener("contextrestored", () => resolve()));
  });

  await museum.send("Browser.crashGpuProcess");
  await museum.run(() => window.lost);
  await meanwhile();
  await museum.run(() => window.restored);
}

async function openAtZoom(museum, zoom) {
  await museum.open();
  await museum.run(zoom => {
    const slider = document.querySelector("[aria-label=Zoom]");
    slider.value = zoom;
    slider.dispatchEvent(new Event("input", { bubbles: true }));
  }, zoom);
}

await withMuseum(async museum => {
  await test("the cat's room comes back with its pictures, and has them after a step", async () => {
    await museum.open();
    const atTheCat = await look(museum);
    await museum.pressKey("ArrowLeft");
    const afterAStep = await look(museum);
    assert.notEqual(await differences(museum, afterAStep, atTheCat), 0);

    await museum.open();
    await resetGraphics(museum);
    await expectToSee(museum, atTheCat);
    await museum.pressKey("ArrowLeft");
    await expectToSee(museum, afterAStep);
  });

  await test("so do the signs and the green mark, and her directions are unchanged", async () => {
    await museum.open();
    for (const button of ["The heart", "Walk me there"]) await museum.press(button);
    const before = await look(museum);
    await resetGraphics(museum);
    await expectToSee(museum, before);
    assert.equal(await museum.run(() => document.querySelector(".count").textContent), "38 lines, 222 presses to go");
  });

  for (const [zoom, when] of [[0, "during"], [3, "after"], [20, "during"], [44, "after"]]) {
    await test(`at zoom ${zoom}, a step ${when} a reset shows just what it would without one`, async () => {
      const step = () => museum.pressKey("ArrowLeft");
      await openAtZoom(museum, zoom);
      await step();
      const expected = await look(museum);
      await museum.pressKey("ArrowRight");
      if (when === "during") await resetGraphics(museum, step);
      else await resetGraphics(museum).then(step);
      await expectToSee(museum, expected);
    });
  }
}, flags);
