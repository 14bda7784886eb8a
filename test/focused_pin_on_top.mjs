#!/usr/bin/env node
// Where two pins' heads meet, the focused one is seen whole. A page test can't read those pixels.
import assert from "node:assert/strict";
import { withTab } from "./browser.mjs";

// A head is on top if its number looks the same with the other pin as without it.
async function isOnTop(tab, pin, other) {
  const number = `[aria-label='Pin ${pin}'] text`;
  const show = (visibility) => tab.run((it, visibility) => (document.querySelector(it).style.visibility = visibility), `[aria-label='Pin ${other}'] > g`, visibility);
  const together = await tab.screenshot(number);
  await show("hidden");
  const alone = await tab.screenshot(number);
  await show("");
  return together === alone;
}

await withTab(async (tab) => {
  await tab.open(390, 800);
  await tab.adopt("Out Law");
  await tab.holdKey("Pin 1", "ArrowRight", 7);
  await tab.holdKey("Pin 2", "ArrowLeft", 7);
  await tab.holdKey("Pin 2", "ArrowDown", 9);
  for (const [pin, other] of [[1, 2], [2, 1]]) {
    await tab.pressIn(`Pin ${pin}`, "Shift");
    assert.ok(await isOnTop(tab, pin, other), `Pin ${pin} has the focus, but is covered`);
    assert.ok(!(await isOnTop(tab, other, pin)), "the heads don't meet");
  }
});
