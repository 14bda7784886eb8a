#!/usr/bin/env node
// However the notes are scrolled, one line parts them from the ruler or the title above.
import assert from "node:assert/strict";
import { withTab } from "./browser.mjs";

// Runs in the page. How many pixels of ink run across the notes, just where they meet this neighbor.
function lineUnder(picture, neighbor) {
  const notes = document.querySelector(".notes");
  const [left, width, foot] = [notes.offsetLeft, notes.clientWidth, document.querySelector(neighbor).getBoundingClientRect().bottom]
    .map((it) => Math.round(it * devicePixelRatio));
  let rows = 0;
  for (let y = foot - 6; y < foot + 6; y += 1) {
    const start = 4 * (y * picture.width + left);
    if (picture.data.subarray(start, start + 4 * width).every((channel, i) => i % 4 === 3 || channel < 80)) rows += 1;
  }
  return rows / devicePixelRatio;
}

await withTab(async (tab) => {
  for (const [width, height, neighbor] of [[390, 800, ".timeline"], [1024, 768, ".title-block"], [800, 390, ".title-block"]]) {
    const expectOneLine = async (when) =>
      assert.equal(await tab.runOnPictures(lineUnder, [await tab.screenshot()], neighbor), 1, `At ${width} by ${height}, ${when}`);

    await tab.open(width, height);
    await expectOneLine("before scrolling");

    // On a phone, this scrolls the survey's own line to the top.
    await tab.click("Tumble Down");
    await expectOneLine("after selecting a hill");

    await tab.click("Adopt");
    await tab.run(() => document.querySelector(".notes").scrollTo(0, 50));
    assert.equal(await tab.run(() => document.querySelector(".notes").scrollTop), 50);
    await expectOneLine("with the notes scrolled");
  }
});
