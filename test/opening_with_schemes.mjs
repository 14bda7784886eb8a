#!/usr/bin/env node
// Eight kept schemes add little to the time that the page takes to open, since it runs no race for them.
import assert from "node:assert/strict";
import { withTab } from "./browser.mjs";

// The processor's seconds, and the least of three tries, so that a busy machine doesn't count.
async function secondsToOpen(tab, rows) {
  const tries = [];
  while (tries.length < 3) {
    await tab.run(() => (window.isOld = true));
    await tab.send("Performance.enable", { timeDomain: "threadTicks" });
    await tab.send("Page.reload");
    await tab.until(() => tab.run(() => !window.isOld && document.querySelector(".pin") !== null));
    await tab.until(async () => (await tab.run(() => document.querySelectorAll(".outcome").length)) === rows);
    const { metrics } = await tab.send("Performance.getMetrics");
    tries.push(metrics.find((it) => it.name === "TaskDuration").value);
    await tab.send("Performance.disable");
  }
  return Math.min(...tries);
}

await withTab(async (tab) => {
  await tab.open(1440, 860);
  await tab.adopt("Out Law");
  await tab.pressIn("Pin 4", "ArrowUp");
  const without = await secondsToOpen(tab, 0);
  for (let kept = 0; kept < 8; kept += 1) {
    await tab.pressIn("Pin 4", "ArrowDown");
    if (kept === 0) await tab.pressIn("Pin 4", "ArrowDown");
    await tab.click("Keep this scheme");
  }
  const added = (await secondsToOpen(tab, 8)) - without;
  console.log(`Opening takes ${without.toFixed(2)} s, and eight schemes add ${added.toFixed(2)} s.`);
  assert.ok(without > 0.05, "the races weren't timed");
  assert.ok(added < 0.5);
});
