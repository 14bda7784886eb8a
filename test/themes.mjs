#!/usr/bin/env node
// A high-contrast theme replaces the page's colors, but only some of a drawing's.
import assert from "node:assert/strict";
import { withTab } from "./browser.mjs";

// Runs in the page.
function difference(one, other) {
  return one.data.reduce((sum, channel, at) => sum + Math.abs(channel - other.data[at]), 0);
}

// A mark stands out by as much as the picture changes when this rule takes it away.
async function expectToStandOutInThemes(tab, within, rule) {
  const weigh = async (theme) => {
    await tab.setTheme(theme);
    return tab.runOnPictures(difference, [await tab.screenshot(within), await tab.screenshotWith(rule, within)]);
  };
  const usual = await weigh(null);
  assert.ok(usual > 1000, `${rule} takes nothing away`);
  for (const theme of ["dark", "light"]) {
    const share = (await weigh(theme)) / usual;
    assert.ok(share > 0.95, `In a ${theme} theme, ${rule} takes away only ${share.toFixed(2)} of the usual contrast`);
  }
}

await withTab(async (tab) => {
  await tab.open(1440, 860);
  assert.equal((await tab.texts(".tag")).length, 12);
  await expectToStandOutInThemes(tab, ".stage", ".tag text { fill: none !important }");
  await tab.click("Out Law");
  await tab.click("Whole table");
  await expectToStandOutInThemes(tab, ".stage", ".leader { stroke: none !important }");
});
