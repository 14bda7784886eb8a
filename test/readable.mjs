#!/usr/bin/env node
// Names, pins, tracks and pencil have to stand out from the pink nearly as well as from the grey.
import assert from "node:assert/strict";
import { withTab } from "./browser.mjs";

// Runs in the page. Adds up how much some marks change the pixels that are pink, and how much they
// change the same pixels when those are grey.
async function weigh(...screenshots) {
  const pictures = [];
  for (const png of screenshots) {
    const bitmap = await createImageBitmap(new Blob([Uint8Array.from(atob(png), (c) => c.charCodeAt(0))]));
    const pen = new OffscreenCanvas(bitmap.width, bitmap.height).getContext("2d");
    pen.drawImage(bitmap, 0, 0);
    pictures.push(pen.getImageData(0, 0, bitmap.width, bitmap.height).data);
  }

  const [markedPink, pink, markedGrey, grey] = pictures;
  const light = (picture, at) => 0.3 * picture[at] + 0.59 * picture[at + 1] + 0.11 * picture[at + 2];
  const weights = { onPink: 0, onGrey: 0 };
  for (let at = 0; at < pink.length; at += 4) {
    if (pink[at] - grey[at] < 40) continue;
    weights.onPink += Math.abs(light(markedPink, at) - light(pink, at));
    weights.onGrey += Math.abs(light(markedGrey, at) - light(grey, at));
  }
  return weights;
}

async function expectToStandOutFromPink(tab, marks) {
  const setVisibility = (it, value) => document.querySelectorAll(it).forEach((mark) => (mark.style.visibility = value));
  const withAndWithout = async () => {
    const marked = await tab.screenshot(".stage");
    await tab.run(setVisibility, marks, "hidden");
    const unmarked = await tab.screenshot(".stage");
    await tab.run(setVisibility, marks, "");
    return [marked, unmarked];
  };

  const screenshots = await withAndWithout();
  await tab.run(() => {
    window.picked = [...document.querySelectorAll(".picked")].map((path) => [path, path.parentNode]);
    for (const [path] of picked) path.remove();
  });
  screenshots.push(...(await withAndWithout()));
  await tab.run(() => picked.forEach(([path, shade]) => shade.append(path)));

  const { onPink, onGrey } = await tab.run(weigh, ...screenshots);
  assert.ok(onGrey > 1000, `${marks} hardly cross the pink`);
  assert.ok(onPink > 0.8 * onGrey, `${marks} stand out by ${onPink} from the pink, and by ${onGrey} from the grey`);
}

await withTab(async (tab) => {
  await tab.open(1440, 860);
  await tab.click("Out Law");
  await tab.click("Adopt");
  for (let steps = 0; steps < 3; steps += 1) await tab.pressIn("Pin 1", "ArrowDown");
  await tab.click("Any Howe");
  await tab.scrubTo(1032);
  for (const marks of [".tag", ".pin", ".sketch path"]) await expectToStandOutFromPink(tab, marks);
  await tab.click("Out Law");
  for (const marks of [".track, .footprint", ".old-track"]) await expectToStandOutFromPink(tab, marks);
});
