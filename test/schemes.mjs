#!/usr/bin/env node
// What a page test can't read: the time that schemes add to opening the page, the shape of a
// theft's number in the survey, and the pixels where two pins' heads meet.
import assert from "node:assert/strict";
import { withTab } from "./browser.mjs";

// The processor's seconds, and the least of three tries, so that a busy machine doesn't count.
async function secondsToOpen(tab, rows) {
  const tries = [];
  while (tries.length < 3) {
    await tab.run(() => (window.isOld = true));
    await tab.send("Performance.enable", { timeDomain: "threadTicks" });
    await tab.send("Page.reload");
    await tab.until(() => tab.run(() => !window.isOld && document.querySelector(".pin") !== null));
    await tab.until(async () => (await tab.run(() => document.querySelectorAll(".outcome").length)) === rows);
    const { metrics } = await tab.send("Performance.getMetrics");
    tries.push(metrics.find((it) => it.name === "TaskDuration").value);
    await tab.send("Performance.disable");
  }
  return Math.min(...tries);
}

async function expectEightToOpenQuickly(tab) {
  await tab.pressIn("Pin 4", "ArrowUp");
  const without = await secondsToOpen(tab, 0);
  for (let kept = 0; kept < 8; kept += 1) {
    await tab.pressIn("Pin 4", "ArrowDown");
    if (kept === 0) await tab.pressIn("Pin 4", "ArrowDown");
    await tab.click("Keep this scheme");
  }
  const added = (await secondsToOpen(tab, 8)) - without;
  console.log(`Opening takes ${without.toFixed(2)} s, and eight schemes add ${added.toFixed(2)} s.`);
  assert.ok(without > 0.05, "the races weren't timed");
  assert.ok(added < 0.5);
}

// A head is on top if its number looks the same with the other pin as without it.
async function isOnTop(tab, pin, other) {
  const number = `[aria-label='Pin ${pin}'] text`;
  const show = (visibility) => tab.run((it, visibility) => (document.querySelector(it).style.visibility = visibility), `[aria-label='Pin ${other}'] > g`, visibility);
  const together = await tab.screenshot(number);
  await show("hidden");
  const alone = await tab.screenshot(number);
  await show("");
  return together === alone;
}

async function expectTheFocusedHeadOnTop(tab) {
  await tab.holdKey("Pin 1", "ArrowRight", 7);
  await tab.holdKey("Pin 2", "ArrowLeft", 7);
  await tab.holdKey("Pin 2", "ArrowDown", 9);
  for (const [pin, other] of [[1, 2], [2, 1]]) {
    await tab.pressIn(`Pin ${pin}`, "Shift");
    assert.ok(await isOnTop(tab, pin, other), `Pin ${pin} has the focus, but is covered`);
    assert.ok(!(await isOnTop(tab, other, pin)), "the heads don't meet");
  }
}

async function adoptOutLaw(tab, width, height) {
  await tab.open(width, height);
  await tab.click("Out Law");
  await tab.click("Adopt");
}

await withTab(async (tab) => {
  await adoptOutLaw(tab, 390, 800);
  const corners = await tab.run(() => [...document.querySelectorAll(".theft .balloon")].map((it) => getComputedStyle(it).borderRadius));
  assert.deepEqual([...new Set(corners)], ["0px"]);
  await expectTheFocusedHeadOnTop(tab);

  await adoptOutLaw(tab, 1440, 860);
  await expectEightToOpenQuickly(tab);
});
