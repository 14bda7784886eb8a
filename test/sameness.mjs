#!/usr/bin/env node
// Compares every attribute of every element, and the model's pixels, when a date and its pins are
// reached in different ways. It asks each element what attributes it has, which a page test can't.
import assert from "node:assert/strict";
import { withTab } from "./browser.mjs";

// Runs in the page. Whether Redo is disabled is meant to depend on how the pins were reached.
function readPage() {
  document.activeElement.blur();
  const elements = [...document.querySelectorAll("html, body, body *")].map((element) => {
    const names = element.getAttributeNames().filter((it) => !(it === "disabled" && element.matches(".redo")));
    return [element.tagName, ...names.sort().map((name) => `${name}="${element.getAttribute(name)}"`)].join(" ");
  });
  return { elements, text: document.body.textContent };
}

async function lookOf(tab) {
  return { ...(await tab.run(readPage)), picture: await tab.screenshot(".stage") };
}

async function expectLook(tab, look, way) {
  const { elements, text, picture } = await lookOf(tab);
  assert.equal(text, look.text, `The text differs after ${way}`);
  assert.equal(elements.length, look.elements.length, `Elements come or go after ${way}`);
  for (const [i, element] of look.elements.entries()) {
    assert.equal(elements[i], element, `After ${way}, <${element}> has become <${elements[i]}>`);
  }
  assert.ok(picture === look.picture, `The model's pixels differ after ${way}`);
}

async function expectByAnyWayThroughTheDates(tab, tick) {
  await tab.scrubTo(0);
  await tab.scrubTo(tick);
  const look = await lookOf(tab);
  for (const from of [2000, tick - 1, tick + 1]) {
    await tab.scrubTo(from);
    await tab.scrubTo(tick);
    await expectLook(tab, look, `a jump from tick ${from}`);
  }

  for (const [from, key] of [[tick + 20, "ArrowLeft"], [tick - 20, "ArrowRight"]]) {
    await tab.scrubTo(from);
    await tab.pressIn("Date", key);
    await expectLook(tab, look, key);
  }
}

// Playing stops where it will, so it's that date which is then reached by a jump.
async function expectAfterPlaying(tab, from) {
  await tab.scrubTo(from);
  await tab.click("Play");
  await tab.until(async () => (await tab.tick()) > from);
  await tab.click("Pause");
  const [tick, look] = [await tab.tick(), await lookOf(tab)];
  await tab.scrubTo(0);
  await tab.scrubTo(tick);
  await expectLook(tab, look, "a jump in place of playing");
}

async function expectByAnyWayToThePins(tab) {
  const look = await lookOf(tab);
  for (const labels of [
    ["Reset pins", "Undo"],
    ["Give it up", "Undo"],
    ["Undo", "Redo"],
    ["Vic Tor", "Adopt instead", "Undo", "Out Law"],
    ["The hills", "Whole table"],
  ]) {
    for (const label of labels) await tab.click(label);
    await expectLook(tab, look, labels.join(", "));
  }
}

await withTab(async (tab) => {
  await tab.open(1440, 860);
  await expectByAnyWayThroughTheDates(tab, 1300);

  // The plum is on Bye Law's shadow here, and on Any Howe's a day earlier.
  await tab.click("Tumble Down");
  await expectByAnyWayThroughTheDates(tab, 1161);

  // This has pins, notes, pencil and finishers too.
  await tab.open(390, 800);
  await tab.adopt("Out Law");
  await tab.pressIn("Pin 1", "ArrowDown");
  await expectAfterPlaying(tab, 1800);
  await expectByAnyWayThroughTheDates(tab, 1900);
  await expectByAnyWayToThePins(tab);
});
