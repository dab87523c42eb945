#!/usr/bin/env node
// In any window, with a finger or a mouse and with larger text, the slider is wide enough and holds
// still, and every control is inside the slip.
import assert from "node:assert/strict";
import { eventually, withTab } from "./chromium.mjs";

// Marta alone and in a pair, the two longest orders, and the longest "Also in".
const links = ["21", "21&with=5201", "87823", "89940&with=21", "41188"];

// The layout changes with the window's width, and with whether it's wider than it's high.
const windows = [
  [320, 320], [360, 740], [390, 800], [600, 900],
  [321, 320], [480, 320], [568, 320], [640, 360], [667, 375], [740, 360], [1280, 784],
];

// This goes through the linked morning, the first of each of its owner's rows, and their last.
async function findFaults(scroll) {
  const faults = new Set();
  const slider = one("#mornings");
  const linked = slider.value;
  const leafTo = place => () => {
    slider.value = place;
    slider.dispatchEvent(new Event("input", { bubbles: true }));
  };

  const owner = one(".life:has([aria-current])") ?? one("aside");
  const rows = [...owner.querySelectorAll(":is(.chapters, .exceptions) button")];
  const steps = [leafTo(slider.max), ...rows.map(row => () => row.click()), leafTo(linked)];

  // A hand on the slider gives it the focus.
  slider.focus();

  // At the bottom of the panel, even a change below the slider would move it. And the browser
  // scrolls to follow whichever words are at the top.
  if (scroll === "bottom") one("aside").scrollTop = one("aside").scrollHeight;
  else one(".served p").scrollIntoView();

  const start = JSON.stringify(slider.getBoundingClientRect());
  const height = one(".slip").offsetHeight;
  for (const step of steps) {
    step();
    await scheduler.yield();
    const slip = one(".slip").getBoundingClientRect();
    if (slip.left < 0 || slip.right > innerWidth) faults.add("the slip is off the screen");
    if (slider.offsetWidth < 100) faults.add(`the slider is ${slider.offsetWidth} pixels wide`);
    if (JSON.stringify(slider.getBoundingClientRect()) !== start) faults.add("the slider moves");
    if (one(".slip").offsetHeight !== height) faults.add("the slip's height changes");
    for (const control of all(".slip :is(button, input)")) {
      const { left, right, top, bottom } = control.getBoundingClientRect();
      if (left < slip.left || right > slip.right || top < slip.top || bottom > slip.bottom) {
        faults.add(`"${control.ariaLabel ?? control.innerText}" is outside the slip`);
      }
    }
  }

  return [...faults];
}

await withTab([], async tab => {
  const faults = [];
  for (const link of links) {
    await tab.visit(`/?breakfast=${link}`);

    // Painting the sign at each size would take most of the time.
    await tab.run(() => { one("canvas.sign").style.display = "none"; });
    for (const [text, isTouch] of [[16, false], [16, true], [24, false], [24, true]]) {
      await tab.send("Page.setFontSizes", { fontSizes: { standard: text } });
      await tab.send("Emulation.setTouchEmulationEnabled", { enabled: isTouch });
      await tab.settle();
      const device = await tab.run(() => [
        getComputedStyle(one("html")).fontSize,
        matchMedia("(pointer: coarse)").matches,
      ]);

      assert.deepEqual(device, [`${text}px`, isTouch]);
      for (const [width, height] of windows) {
        await tab.resize(width, height);
        const setup = `${link}, ${width} by ${height}, ${text}px, ${isTouch ? "finger" : "mouse"}`;
        for (const scroll of ["bottom", "order"]) {
          for (const fault of await tab.run(findFaults, scroll)) faults.push(`${setup}: ${fault}`);
        }
      }
    }
  }

  assert.ok(faults.length === 0, `${faults.length} faults:\n${faults.join("\n")}`);

  // The text is still large, and the screen still takes a finger.
  await tab.resize(390, 800);
  await tab.visit("/?breakfast=21");
  const { left, right, top, bottom } = await tab.run(() => {
    one("#mornings").scrollIntoView({ block: "center" });
    return one("#mornings").getBoundingClientRect().toJSON();
  });

  const drag = [["touchStart", left + 8], ["touchMove", left + 50], ["touchMove", right]];
  for (const [type, x] of drag) {
    await tab.send("Input.dispatchTouchEvent", { type, touchPoints: [{ x, y: (top + bottom) / 2 }] });
  }

  await eventually(async () => {
    assert.match(await tab.run(() => one(".served").innerText), /26 December 2026/);
  });
});
