#!/usr/bin/env node
// With forced colors, light and dark, words can be read and marks still show.
import assert from "node:assert/strict";
import { withTab } from "./chromium.mjs";

// Gives the page some ways to read a picture of itself. Each color is a list of red, green and blue.
async function readPicture(png) {
  const bytes = Uint8Array.from(atob(png), letter => letter.charCodeAt(0));
  const image = await createImageBitmap(new Blob([bytes]));
  const pen = new OffscreenCanvas(image.width, image.height).getContext("2d");
  pen.drawImage(image, 0, 0);

  // The colors in a box, with the commonest first.
  window.colorsIn = ({ x, y, width, height }) => {
    const [left, top, ...size] = [x, y, width, height].map(it => Math.round(it * devicePixelRatio));
    const { data } = pen.getImageData(left, top, ...size);
    const counts = new Map();
    for (const it of new Uint32Array(data.buffer)) counts.set(it, (counts.get(it) ?? 0) + 1);
    const ranked = [...counts].sort((a, b) => b[1] - a[1]);
    return ranked.map(([it]) => [it & 255, it >> 8 & 255, it >> 16 & 255]);
  };

  const linear = it => it <= 10 ? it / 3294 : ((it / 255 + 0.055) / 1.055) ** 2.4;
  const light = ([r, g, b]) => 0.2126 * linear(r) + 0.7152 * linear(g) + 0.0722 * linear(b) + 0.05;
  window.contrast = (a, b) => Math.max(light(a), light(b)) / Math.min(light(a), light(b));
  window.colorsOf = element => colorsIn(element.getBoundingClientRect());
  window.paper = colorsOf(one("aside"))[0];
  window.showsUp = element => colorsOf(element).some(color => contrast(color, paper) >= 3);
}

function faultsOfMartaAndTomas() {
  const [ground, ...inks] = colorsOf(one("[aria-current] .order"));
  const spots = all(".chart .name").map(name => colorsOf(name).map(String));
  const checks = {
    "the picked row can be read": inks.some(ink => contrast(ink, ground) >= 4.5),
    "the picked row stands out": contrast(ground, colorsOf(one(".together button"))[0]) >= 3,
    "the chapters show": all(".chapter").every(it => String(colorsOf(it)[0]) !== String(paper)),
    "the mornings together show": contrast(colorsOf(one(".shared .spell"))[0], paper) >= 3,
    "the key has both marks": all(".key i").filter(showsUp).length === 2,
    "Marta's spot is gold": spots[0].includes("233,168,37"),
    "Tomas's spot is pink": spots[1].includes("245,98,159"),
  };

  return Object.keys(checks).filter(it => !checks[it]).map(it => `it's false that ${it}`);
}

// A mark is anything in the panel that has a background and no words. Where the page works out its
// color, that color means something. This looks while the colors are the page's own.
function findMarks() {
  window.marks = [];
  for (const element of all("aside *").filter(it => it.checkVisibility({ visibilityProperty: true }))) {
    for (const part of element.innerText === "" ? ["", "::before"] : ["::before"]) {
      const { backgroundColor, backgroundImage } = getComputedStyle(element, part);
      if (backgroundColor === "rgba(0, 0, 0, 0)" && backgroundImage === "none") continue;
      if (element.matches("button, input")) continue;
      const color = backgroundColor.match(/\d+/g).join();
      const isTold = /rgb/.test(element.style.cssText) && colorsOf(element).map(String).includes(color);
      marks.push({ element, color: isTold ? color : null });
    }
  }

  return marks.length;
}

function faultsOfMarks() {
  return marks.flatMap(({ element, color }) => {
    if (!showsUp(element)) return [`.${element.className} doesn't show`];
    const isLost = color && !colorsOf(element).map(String).includes(color);
    return isLost ? [`.${element.className} has lost its color`] : [];
  });
}

function faultsOfWords() {
  const faults = [];
  const texts = document.createTreeWalker(one("main"), NodeFilter.SHOW_TEXT);
  for (let text; (text = texts.nextNode());) {
    const range = new Range();
    range.selectNode(text);
    for (const { x, y, width, height } of range.getClientRects()) {
      const onTop = document.elementFromPoint(x + width / 2, y + height / 2);
      const isShown = onTop === text.parentElement || text.parentElement.closest(".stage");
      if (!isShown || !/\w/.test(text.data)) continue;

      // This keeps clear of any border.
      const [ground, ...inks] = colorsIn({ x: x + 1, y: y + 3, width: width - 2, height: height - 6 });
      if (!inks.some(ink => contrast(ink, ground) >= 4.5)) faults.push(`"${text.data}" is faint`);
    }
  }

  return faults;
}

function faultsOfChoices() {
  const chosen = all("[aria-current], [aria-selected=true]");
  const faint = chosen.filter(it => contrast(colorsOf(it)[0], paper) < 3);
  return faint.map(it => `"${it.textContent}" doesn't stand out`);
}

async function hover(tab, selector) {
  const { x, y } = await tab.run(it => one(it).getBoundingClientRect().toJSON(), selector);
  await tab.send("Input.dispatchMouseEvent", { type: "mouseMoved", x: x + 9, y: y + 9 });
}

async function search(tab, name) {
  await tab.run(() => one("[role=combobox]").focus());
  await tab.send("Input.insertText", { text: name });
}

// Each is an address, and what to do there.
const martaAndTomas = "/?breakfast=21&with=5201";
const scenes = [
  [martaAndTomas, () => {}],
  ["/?breakfast=16936&with=21", tab => hover(tab, "[aria-current]")],
  ["/?breakfast=57937", tab => tab.click("See the plate").then(() => hover(tab, "canvas.sign"))],
  ["/?breakfast=48672", tab => search(tab, "Gil")],
  ["/", tab => search(tab, "Basil")],
  ["/", tab => tab.click("Never collected").then(() => hover(tab, "[aria-selected=true]"))],
];

await withTab([], async tab => {
  const faults = new Set();

  // All of the panel is in view, and even thin letters have some pixels of their full color.
  await tab.resize(901, 1700, 2);
  for (const [address, prepare] of scenes) {
    await tab.setMedia();
    await tab.visit(address);
    await prepare(tab);
    assert.ok(await tab.run(() => one("aside").scrollHeight === one("aside").clientHeight));
    await tab.run(readPicture, await tab.picture());
    assert.equal(await tab.run(findMarks) > 0, address !== "/");

    const checks = [faultsOfMarks, faultsOfWords, faultsOfChoices];
    if (address === martaAndTomas) checks.push(faultsOfMartaAndTomas);
    for (const theme of ["light", "dark"]) {
      await tab.setMedia({ "forced-colors": "active", "prefers-color-scheme": theme });
      await tab.settle();
      await tab.run(() => document.getAnimations().forEach(it => it.finish()));
      await tab.run(readPicture, await tab.picture());
      for (const check of checks) {
        for (const fault of await tab.run(check)) faults.add(`${address}, ${theme}: ${fault}`);
      }
    }
  }

  assert.ok(faults.size === 0, `${faults.size} faults:\n${[...faults].join("\n")}`);
});
