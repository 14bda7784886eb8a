#!/usr/bin/env node
// A high-contrast theme replaces the page's colors, but only some of a drawing's.
import assert from "node:assert/strict";
import { withTab } from "./browser.mjs";

// Runs in the page.
function difference(one, other) {
  return one.data.reduce((sum, channel, at) => sum + Math.abs(channel - other.data[at]), 0);
}

// A mark stands out by as much as the picture changes when this rule takes it away.
async function expectToStandOutInThemes(tab, within, rule) {
  const weigh = async (theme) => {
    await tab.setTheme(theme);
    return tab.runOnPictures(difference, [await tab.screenshot(within), await tab.screenshotWith(rule, within)]);
  };
  const usual = await weigh(null);
  assert.ok(usual > 1000, `${rule} takes nothing away`);
  for (const theme of ["dark", "light"]) {
    const share = (await weigh(theme)) / usual;
    assert.ok(share > 0.95, `In a ${theme} theme, ${rule} takes away only ${share.toFixed(2)} of the usual contrast`);
  }
}

// The model and its floor are a picture, which no theme may change in any pixel.
async function expectTheSameModel(tab, scene) {
  const picture = async (theme) => {
    await tab.setTheme(theme);
    return tab.screenshotWith(".almanac, .views, .zoomable-buttons { opacity: 0 !important }", ".stage");
  };
  const usual = await picture(null);
  for (const theme of ["dark", "light"]) assert.ok((await picture(theme)) === usual, `${scene}, a ${theme} theme changes the model`);
}

// The words and buttons round it are still the theme's.
async function expectThemedControls(tab) {
  await tab.setTheme("dark");
  const backgrounds = (selector) => [...document.querySelectorAll(selector)].map((it) => getComputedStyle(it).backgroundColor);
  for (const color of await tab.run(backgrounds, ".studio, .almanac, .views, [aria-label='Zoom in']")) {
    assert.match(color, /^rgba?\(0, 0, 0/);
  }
}

await withTab(async (tab) => {
  await tab.open(1440, 860);
  assert.equal((await tab.texts(".tag")).length, 12);
  await expectToStandOutInThemes(tab, ".stage", ".tag text { fill: none !important }");
  await tab.click("Out Law");
  await tab.click("Whole table");
  await expectToStandOutInThemes(tab, ".stage", ".leader { stroke: none !important }");

  // These are the drawings and marks beside the model.
  await tab.scrubTo(321);
  await expectToStandOutInThemes(tab, ".almanac", ".section { stroke: none !important }");
  await expectToStandOutInThemes(tab, ".order", ".name::before { visibility: hidden }");
  await expectToStandOutInThemes(tab, ".theft.now", ".theft { background: none !important }");
  await expectThemedControls(tab);

  // This adds pins and pencil to the names and notes, and then a thief's shadow, and then finishers.
  await tab.click("Adopt");
  await tab.pressIn("Pin 1", "ArrowDown");
  await tab.click("Tumble Down");
  for (const [width, height, view, tick] of [[1440, 860, "The hills", 1101], [390, 800, "Whole table", 2100]]) {
    await tab.resize(width, height);
    await tab.click(view);
    await tab.scrubTo(tick);
    await expectTheSameModel(tab, `At tick ${tick}`);
  }
});
