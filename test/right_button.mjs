#!/usr/bin/env node
// Only the left mouse button drags a pin. A page test can't hold the right one down.
import assert from "node:assert/strict";
import { withTab } from "./browser.mjs";

// Whether pin 1 moves while it's dragged by this button.
async function followsButton(tab, button, buttons) {
  const readHead = () => tab.run(() => document.querySelector("[aria-label='Pin 1'] .head").getBoundingClientRect().toJSON());
  const head = await readHead();
  const mouse = async (type, right, down) => {
    const at = { x: head.x + head.width / 2 + right, y: head.y + head.height / 2 + down };
    await tab.send("Input.dispatchMouseEvent", { type, ...at, button, buttons, clickCount: 1 });
    await tab.settle();
  };
  await mouse("mousePressed", 0, 0);
  await mouse("mouseMoved", 20, -30);
  const pulled = await readHead();
  await mouse("mouseReleased", 20, -30);
  return pulled.x !== head.x || pulled.y !== head.y;
}

await withTab(async (tab) => {
  await tab.open(1440, 860);
  await tab.adopt("Out Law");
  assert.ok(!(await followsButton(tab, "right", 2)), "the right button drags a pin");
  assert.deepEqual(await tab.texts(".result"), ["10th, 95 mm short"]);
  assert.ok((await tab.texts(".ward button:disabled")).includes("Reset pins"));
  assert.ok(await followsButton(tab, "left", 1), "the same drag with the left button misses the pin");
});
