#!/usr/bin/env node
// After the browser resets its graphics, every picture comes back by itself, and nothing else has
// changed. This stops Chromium's graphics process, as a driver's reset would.
import assert from "node:assert/strict";
import { eventually, withTab } from "./chromium.mjs";

// Only a canvas that's drawn by a graphics card is lost, so this has one in software. That's slow,
// and mustn't be taken to have hung.
const graphicsCard = [
  "--disable-gpu-watchdog",
  "--enable-gpu",
  "--enable-gpu-rasterization",
  "--enable-unsafe-swiftshader",
  "--ignore-gpu-blocklist",
  "--use-angle=swiftshader",
];

await withTab(graphicsCard, async (tab, send) => {
  async function expectToComeBack(what) {
    const before = await tab.stillPicture();
    await tab.run(() => {
      window.restored = new Promise(resolve => { one("canvas.sign").oncontextrestored = resolve; });
    });

    await send("Browser.crashGpuProcess");
    await tab.run(() => restored);
    await eventually(async () => assert.ok(await tab.picture() === before, `${what} didn't return`));
  }

  await tab.visit("/");
  await expectToComeBack("the octopus and the regulars' dishes");
  await tab.click("Marta Quill");
  await tab.click("See the plate");
  await expectToComeBack("Marta's plates");
});
