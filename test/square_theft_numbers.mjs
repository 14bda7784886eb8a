#!/usr/bin/env node
// A theft's number in the survey is in a square, so that it isn't taken for a pin's. A page test
// can't read that style.
import assert from "node:assert/strict";
import { withTab } from "./browser.mjs";

await withTab(async (tab) => {
  await tab.open(390, 800);
  await tab.adopt("Out Law");
  const corners = await tab.run(() => [...document.querySelectorAll(".theft .balloon")].map((it) => getComputedStyle(it).borderRadius));
  assert.deepEqual([...new Set(corners)], ["0px"]);
});
