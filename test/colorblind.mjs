#!/usr/bin/env node
// The thief's shadow has to be plain by its darkness alone, whatever colors an eye can tell apart.
import assert from "node:assert/strict";
import { withTab } from "./browser.mjs";

// This paints the thief's shadow green where it's asked about, and all other level ground blue.
const key = (where) => `
  .model .table, .model .water, .model .face { fill: #00f !important }
  .shade { opacity: 1 !important }
  .shade > .shadow { visibility: hidden }
  .plum { fill: #f00 !important }
  ${where} { fill: #0f0 !important }`;

// Runs in the page. Gives WCAG's contrast between the lightest of the green's pixels and the darkest of
// the blue's, which take in other shadows, frost and lakes. A pixel at an edge is a blend, and is skipped.
function leastContrast(keyed, seen) {
  const keys = new Uint32Array(keyed.data.buffer);
  const linear = (channel) => ((channel / 255 + 0.055) / 1.055) ** 2.4;
  const light = (at) => [0.2126, 0.7152, 0.0722].reduce((sum, weight, i) => sum + weight * linear(seen.data[4 * at + i]), 0);
  let [lightest, darkest, pixels] = [0, 1, 0];
  for (const [at, color] of keys.entries()) {
    if (color !== 0xff00ff00 && color !== 0xffff0000) continue;
    if (![-keyed.width, -1, 1, keyed.width].every((step) => keys[at + step] === color)) continue;
    if (color === 0xff00ff00) [lightest, pixels] = [Math.max(lightest, light(at)), pixels + 1];
    else darkest = Math.min(darkest, light(at));
  }
  return { contrast: (darkest + 0.05) / (lightest + 0.05), pixels };
}

async function expectToBePlain(tab, scene, where, eyes) {
  const keyed = await tab.screenshotWith(key(where), ".stage");
  for (const type of eyes) {
    await tab.send("Emulation.setEmulatedVisionDeficiency", { type });
    const seen = await tab.screenshot(".stage");
    await tab.send("Emulation.setEmulatedVisionDeficiency", { type: "none" });
    const { contrast, pixels } = await tab.runOnPictures(leastContrast, [keyed, seen]);
    assert.ok(pixels > 20, `${scene}, only ${pixels} pixels of ${where} are seen`);
    assert.ok(contrast > 2, `${scene}, with ${type}, ${where} has a contrast of ${contrast.toFixed(2)}`);
  }
}

const eyes = ["deuteranopia", "protanopia", "achromatopsia"];

await withTab(async (tab) => {
  for (const [width, height] of [[1440, 860], [390, 800]]) {
    await tab.open(width, height);
    await tab.click("Tumble Down");
    await tab.clickMiddle("li:nth-child(4) .theft");
    assert.equal(await tab.tick(), 1101);
    for (const where of [".on-table + .plum", ".hill-tumble_down .plum"]) {
      await expectToBePlain(tab, `At ${width} by ${height}`, where, eyes);
    }
  }

  // Each hill's first theft and its last, from September's light to December's, on all that they fall on.
  await tab.open(1000, 560);
  let tried = 0;
  for (const hill of await tab.texts(".order .name")) {
    await tab.click(hill);
    const count = (await tab.texts(".theft")).length;
    for (const theft of new Set(count > 0 ? [1, count] : [])) {
      await tab.run((theft) => document.querySelector(`li:nth-child(${theft}) .theft`).click(), theft);
      await tab.settle();
      await expectToBePlain(tab, `At ${hill}'s theft ${theft}`, ".plum", [eyes[tried++ % eyes.length]]);
    }
  }
  assert.ok(tried >= 12);
});
