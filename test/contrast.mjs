#!/usr/bin/env node
// With forced colors, light and dark, words can be read and marks still show.
import assert from "node:assert/strict";
import { withTab } from "./chromium.mjs";

// Gives the page some ways to read a picture of itself. Each color is a list of red, green and blue.
async function readPicture(png) {
  const bytes = Uint8Array.from(atob(png), letter => letter.charCodeAt(0));
  const image = await createImageBitmap(new Blob([bytes]));
  const pen = new OffscreenCanvas(image.width, image.height).getContext("2d");
  pen.drawImage(image, 0, 0);

  // The colors in a box, with the commonest first.
  window.colorsIn = ({ x, y, width, height }) => {
    const [left, top, ...size] = [x, y, width, height].map(it => Math.round(it * devicePixelRatio));
    const { data } = pen.getImageData(left, top, ...size);
    const counts = new Map();
    for (let at = 0; at < data.length; at += 4) {
      const color = data.subarray(at, at + 3).join();
      counts.set(color, (counts.get(color) ?? 0) + 1);
    }

    return [...counts].sort((a, b) => b[1] - a[1]).map(([color]) => color.split(",").map(Number));
  };

  const linear = it => it <= 10 ? it / 3294 : ((it / 255 + 0.055) / 1.055) ** 2.4;
  const light = ([r, g, b]) => 0.2126 * linear(r) + 0.7152 * linear(g) + 0.0722 * linear(b) + 0.05;
  window.contrast = (a, b) => Math.max(light(a), light(b)) / Math.min(light(a), light(b));
  window.colorsOf = element => colorsIn(element.getBoundingClientRect());
  window.paper = colorsOf(one("aside"))[0];
  window.showsUp = element => colorsOf(element).some(color => contrast(color, paper) >= 3);
}

function faultsOfMartaAndTomas() {
  const [ground, ...inks] = colorsOf(one("[aria-current] .order"));
  const spots = all(".chart .name").map(name => colorsOf(name).map(String));
  const checks = {
    "the picked row can be read": inks.some(ink => contrast(ink, ground) >= 4.5),
    "the picked row stands out": contrast(ground, colorsOf(one(".together button"))[0]) >= 3,
    "the chapters show": all(".chapter").every(it => String(colorsOf(it)[0]) !== String(paper)),
    "the mornings together show": showsUp(one(".shared .spell")),
    "the key has both marks": all(".key i").filter(showsUp).length === 2,
    "Marta's spot is gold": spots[0].includes("233,168,37"),
    "Tomas's spot is pink": spots[1].includes("245,98,159"),
  };

  return Object.keys(checks).filter(it => !checks[it]).map(it => `it's false that ${it}`);
}

await withTab([], async tab => {
  const faults = [];

  // All of the panel is in view, and even thin letters have some pixels of their full color.
  await tab.resize(1000, 2000, 2);
  for (const theme of ["light", "dark"]) {
    await tab.setMedia({ "forced-colors": "active", "prefers-color-scheme": theme });
    await tab.visit("/?breakfast=21&with=5201");
    await tab.run(readPicture, await tab.picture());
    for (const fault of await tab.run(faultsOfMartaAndTomas)) faults.push(`${theme}: ${fault}`);
  }

  assert.ok(faults.length === 0, `${faults.length} faults:\n${faults.join("\n")}`);
});
