#!/usr/bin/env node
// Whichever canvases the browser wipes, and in whatever order it gives them back, the page returns
// to just what it was. A real reset is slow and has one order, so these are imitated.
import assert from "node:assert/strict";
import { eventually, withTab } from "./chromium.mjs";

// This runs before the page does, and so finds even the canvases that are kept off the screen.
function watchCanvases() {
  window.pens = new Set();
  const { getContext } = HTMLCanvasElement.prototype;
  HTMLCanvasElement.prototype.getContext = function (...options) {
    const pen = getContext.apply(this, options);
    pens.add(pen);
    return pen;
  };
}

// `groups` says which are lost, and in what order they come back.
async function wipe(groups) {
  const lost = groups.map(group => {
    return [...pens].filter(pen => pen.canvas.isConnected === (group === "shown"));
  });

  for (const pen of lost.flat()) {
    pen.reset();
    pen.canvas.dispatchEvent(new Event("contextlost"));
  }

  for (const group of lost) {
    for (const pen of group) {
      pen.reset();
      pen.canvas.dispatchEvent(new Event("contextrestored"));
    }

    for (let frame = 0; frame < 2; frame++) await new Promise(requestAnimationFrame);
  }
}

// Each is an address, and the buttons to press there. The zooms go from dabs to both sizes of dish.
const scenes = [
  ["/", []],
  ["/", ["Never collected", "Zoom in", "Zoom in", "Zoom in", "Zoom in"]],
  ["/?breakfast=21&with=5201", []],
  ["/?breakfast=21&with=5201", ["See the plate", "Zoom out", "Zoom out"]],
  ["/?breakfast=21", ["See the plate"]],
];

await withTab([], async tab => {
  await tab.send("Page.enable");
  await tab.send("Page.addScriptToEvaluateOnNewDocument", { source: `(${watchCanvases})()` });
  for (const [address, buttons] of scenes) {
    await tab.visit(address);
    for (const words of buttons) await tab.click(words);
    const before = await tab.stillPicture();
    for (const groups of [["shown", "hidden"], ["hidden", "shown"], ["hidden"]]) {
      await tab.run(wipe, groups);

      // A hidden canvas only shows what it has lost when the sign is next painted.
      if (!groups.includes("shown")) {
        await tab.resize(1270, 784);
        await tab.settle();
        await tab.resize(1280, 784);
      }

      const what = `${address} [${buttons}] didn't return after losing [${groups}]`;
      await eventually(async () => assert.ok(await tab.picture() === before, what));
    }
  }
});
