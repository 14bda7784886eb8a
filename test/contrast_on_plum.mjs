#!/usr/bin/env node
// Names, pins, tracks and pencil have to stand out from the plum nearly as well as from the grey.
import assert from "node:assert/strict";
import { withTab } from "./browser.mjs";

// Runs in the page. Adds up how much some marks change the pixels that are plum, and how much they
// change the same pixels when those are grey.
function weigh(...pictures) {
  const [markedPlum, plum, markedGrey, grey] = pictures.map((it) => it.data);
  const light = (picture, at) => 0.3 * picture[at] + 0.59 * picture[at + 1] + 0.11 * picture[at + 2];
  const weights = { onPlum: 0, onGrey: 0 };
  for (let at = 0; at < plum.length; at += 4) {
    if (light(grey, at) - light(plum, at) < 40) continue;
    weights.onPlum += Math.abs(light(markedPlum, at) - light(plum, at));
    weights.onGrey += Math.abs(light(markedGrey, at) - light(grey, at));
  }
  return weights;
}

async function expectToStandOutFromPlum(tab, marks) {
  const setVisibility = (it, value) => document.querySelectorAll(it).forEach((mark) => (mark.style.visibility = value));
  const withAndWithout = async () => {
    const marked = await tab.screenshot(".stage");
    await tab.run(setVisibility, marks, "hidden");
    const unmarked = await tab.screenshot(".stage");
    await tab.run(setVisibility, marks, "");
    return [marked, unmarked];
  };

  const screenshots = await withAndWithout();
  await tab.run(() => {
    window.plumParts = [...document.querySelectorAll(".plum, .casings > *")].map((part) => [part, part.parentNode]);
    for (const [part] of plumParts) part.remove();
  });
  screenshots.push(...(await withAndWithout()));
  await tab.run(() => plumParts.forEach(([part, parent]) => parent.append(part)));

  const { onPlum, onGrey } = await tab.runOnPictures(weigh, screenshots);
  assert.ok(onGrey > 1000, `${marks} hardly cross the plum`);
  assert.ok(onPlum > 0.8 * onGrey, `${marks} stand out by ${onPlum} from the plum, and by ${onGrey} from the grey`);
}

await withTab(async (tab) => {
  await tab.open(1440, 860);
  await tab.adopt("Out Law");
  for (let steps = 0; steps < 3; steps += 1) await tab.pressIn("Pin 1", "ArrowDown");
  await tab.click("Any Howe");
  await tab.scrubTo(1032);
  for (const marks of [".tag", ".pin", ".sketch path"]) await expectToStandOutFromPlum(tab, marks);
  await tab.click("Out Law");
  for (const marks of [".track, .footprint", ".pencil-track"]) await expectToStandOutFromPlum(tab, marks);

  await tab.click("Reset pins");
  await tab.pressIn("Pin 1", "ArrowDown");
  await tab.click("Tumble Down");
  await tab.click("The hills");
  await tab.scrubTo(1101);
  for (const marks of [".thread", ".pencil-name", ".needle"]) await expectToStandOutFromPlum(tab, marks);
  await tab.click("Reset pins");
  await tab.click("The hills");
  await expectToStandOutFromPlum(tab, ".note > .leader");
});
