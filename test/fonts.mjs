#!/usr/bin/env node
// With a larger default font, the schemes and the zoom still take the mouse's clicks.
import assert from "node:assert/strict";
import { withTab } from "./browser.mjs";

async function expectSchemesToOpenAndGo(tab, scene) {
  await tab.click("Give it up");
  await tab.clickMiddle("[aria-label='Open scheme E']");
  assert.deepEqual(await tab.texts(".result"), ["6th, finished 5 Dec"], `${scene}, scheme E doesn't open`);
  await tab.clickMiddle("[aria-label='Remove scheme H']");
  assert.equal((await tab.texts(".letter")).join(""), "ABCDEFG", `${scene}, scheme H isn't removed`);
  await tab.click("Put back");
}

async function expectToZoomIn(tab, scene) {
  const width = (selector) => tab.run((it) => document.querySelector(it).getBoundingClientRect().width, selector);
  await tab.clickMiddle("[aria-label='Zoom in']");
  assert.deepEqual(await tab.texts(".views [aria-pressed=true]"), ["The hills"], `${scene}, the view changes`);
  await tab.until(async () => (await width(".model")) > 1.9 * (await width(".stage")));
}

await withTab(async (tab) => {
  await tab.setFont(24);
  await tab.open(1366, 768);
  await tab.keepEightSchemes();
  for (const [font, width, height] of [[24, 1366, 768], [24, 1280, 720], [24, 1440, 860], [20, 1280, 720]]) {
    await tab.setFont(font);
    await tab.resize(width, height);
    await expectSchemesToOpenAndGo(tab, `With ${font} pixels at ${width} by ${height}`);
  }

  await tab.setFont(24);
  await tab.resize(390, 800);
  await tab.click("Give it up");
  const spills = (selector) => [...document.querySelectorAll(selector)].map((it) => it.scrollWidth - it.clientWidth);
  assert.deepEqual(await tab.run(spills, "html, .notes"), [0, 0], "On a phone, the page or the notes scroll sideways");

  for (const [width, height] of [[1920, 1080], [390, 800], [844, 390]]) {
    await tab.open(width, height);
    await expectToZoomIn(tab, `At ${width} by ${height}`);
  }
});
