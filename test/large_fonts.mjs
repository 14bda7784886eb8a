#!/usr/bin/env node
// With any default font from 16 to 24 pixels, in windows down to 390 by 800 and 844 by 390, all that's
// on the page has room of its own, and every button takes a click.
import assert from "node:assert/strict";
import { withTab } from "./browser.mjs";

// Runs in the page. It asks this of whatever it finds there, so a new button or line is covered too.
function findFaults() {
  const faults = [];
  const all = (selector) => [...document.querySelectorAll(selector)];
  const boxOf = (it) => it.getBoundingClientRect();
  const nameOf = (it) => it.ariaLabel ?? `${it.classList} "${it.textContent.trim().slice(0, 30)}"`;
  const overlap = (a, b) =>
    Math.min(a.right, b.right) - Math.max(a.left, b.left) > 1 && Math.min(a.bottom, b.bottom) - Math.max(a.top, b.top) > 1;
  const holds = (a, b) => a.left - 1 <= b.left && b.right <= a.right + 1 && a.top - 1 <= b.top && b.bottom <= a.bottom + 1;

  const elements = all("html, body, body *:not(svg *)");
  for (const element of elements) {
    element.scrollTop = 0;
    const canScroll = element.matches("html") || /auto|scroll/.test(getComputedStyle(element).overflowX);
    if (canScroll && element.scrollWidth > element.clientWidth) faults.push(`${nameOf(element)} scrolls sideways`);
  }

  // A line of lettering is measured without the blank that its font leaves above and below.
  const lines = elements.flatMap((element) =>
    [...element.childNodes].filter((it) => it instanceof Text && it.data.trim()).flatMap((text) => {
      const range = new Range();
      range.selectNode(text);
      const size = parseFloat(getComputedStyle(element).fontSize);
      return [...range.getClientRects()].map((it) => ({
        element,
        holder: element,
        box: new DOMRect(it.x, it.y + (it.height - 0.8 * size) / 2, it.width, 0.8 * size),
      }));
    }),
  );
  const panels = ".studio > *, .notes > *, .almanac, .views, .zoomable-buttons";
  const parts = all(`${panels}, button, select, .ruler, .note .balloon`).map((it) => ({ element: it, holder: it.parentElement, box: boxOf(it) }));
  const marks = [...parts, ...lines].filter((it) => it.element.checkVisibility() && !it.element.closest(".sr-only"));
  for (const [index, { element, holder, box }] of marks.entries()) {
    const room = holder.closest(`${panels}, button, td, th`);
    if (room && !room.matches(".notes") && !holds(boxOf(room), box)) faults.push(`${nameOf(element)} runs out of ${nameOf(room)}`);
    for (const other of marks.slice(0, index)) {
      const isNested = other.holder !== other.element && other.element.contains(element);
      const isSameScroller = element.parentElement.closest(".notes") === other.element.parentElement.closest(".notes");
      if (!isNested && isSameScroller && overlap(box, other.box)) faults.push(`${nameOf(element)} prints over ${nameOf(other.element)}`);
    }
  }

  for (const control of all("button:enabled, select, input, .pin .head")) {
    control.scrollIntoView({ block: "nearest" });
    const box = boxOf(control);
    const hit = document.elementFromPoint(box.x + box.width / 2, box.y + box.height / 2);
    const target = control.closest(".pin") ?? control;
    if (!target.contains(hit)) faults.push(`${nameOf(target)} takes no click`);
  }
  return [...new Set(faults)];
}

// The corners of the limits, each side of where the panels rearrange, and then any others.
function* settings(seed) {
  const between = (low, high) => low + ((seed = (seed * 48271) % 2147483647) % (high - low + 1));
  for (const font of [24, 20, 16]) {
    for (const [width, height] of [[390, 800], [844, 390], [1280, 720]]) yield [font, width, height];
  }
  for (const [width, height] of [[480, 800], [1049, 700], [1050, 390], [1050, 560], [1290, 840], [1500, 840], [1890, 1050]]) {
    yield [24, width, height];
  }
  for (let drawn = 0; drawn < 8; drawn += 1) {
    yield [between(16, 24), between(390, 843), between(800, 1400)];
    yield [between(16, 24), between(844, 2000), between(390, 1200)];
  }
}

async function expectAllToFit(tab, scene, seed) {
  for (const [font, width, height] of settings(seed)) {
    await tab.setFont(font);
    await tab.resize(width, height);
    const faults = await tab.run(findFaults);
    assert.equal(faults.length, 0, `${scene}, with ${font} pixels at ${width} by ${height}:\n${faults.slice(0, 8).join("\n")}`);
  }
}

// Nothing may be made to fit by holding its lettering back, or by giving way to a smaller window's.
async function expectLetteringToGrow(tab) {
  const growing = "h1,h2,th,td,.name,.doing,.date,.sun,.month,.result,#pin-help,.schemes header button,select,.parting,.outcome,.when";
  const sizes = (selectors) =>
    selectors.map((it) => document.querySelector(it)).map((it) => (it.checkVisibility() ? parseFloat(getComputedStyle(it).fontSize) : 0));
  const selectors = growing.split(",");
  for (const [width, height] of [[390, 800], [844, 390], [900, 1200], [1024, 600], [1366, 768], [1920, 1080]]) {
    await tab.resize(width, height);
    await tab.setFont(16);
    const usual = await tab.run(sizes, selectors);
    await tab.setFont(24);
    const large = await tab.run(sizes, selectors);
    const stunted = selectors.filter((_, index) => large[index] < 1.45 * usual[index]);
    assert.deepEqual(stunted, [], `At ${width} by ${height}, some lettering doesn't grow`);
  }
}

// A larger font arranges the panels as a smaller window would.
async function expectSchemesToMoveSooner(tab) {
  await tab.setFont(24);
  for (const [width, height, place] of [
    [1890, 1050, ".timeline + .schemes.under-ruler"],
    [1889, 1050, ".order + .schemes + .survey"],
    [1290, 840, ".order + .schemes + .survey"],
    [1289, 840, ".schemes + .order"],
  ]) {
    await tab.resize(width, height);
    assert.equal((await tab.texts(".schemes")).length, 1);
    assert.equal((await tab.texts(place)).length, 1, `At ${width} by ${height}, there's no ${place}`);
  }
}

async function expectSchemesToOpenAndGo(tab, scene) {
  await tab.click("Give it up");
  await tab.clickMiddle("[aria-label='Open scheme E']");
  assert.deepEqual(await tab.texts(".result"), ["6th, finished 5 Dec"], `${scene}, scheme E doesn't open`);
  await tab.clickMiddle("[aria-label='Remove scheme H']");
  assert.equal((await tab.texts(".letter")).join(""), "ABCDEFG", `${scene}, scheme H isn't removed`);
  await tab.click("Put back");
}

async function expectToZoomIn(tab, scene) {
  const width = (selector) => tab.run((it) => document.querySelector(it).getBoundingClientRect().width, selector);
  await tab.clickMiddle("[aria-label='Zoom in']");
  assert.deepEqual(await tab.texts(".views [aria-pressed=true]"), ["The hills"], `${scene}, the view changes`);
  await tab.until(async () => (await width(".model")) > 1.9 * (await width(".stage")));
}

// These presses are a real mouse's, on the buttons that a large font is likeliest to cover.
async function expectClicksToLand(tab) {
  await tab.setFont(24);
  await tab.open(1366, 768);
  await tab.keepEightSchemes();
  for (const [font, width, height] of [[24, 1366, 768], [24, 1280, 720], [24, 1440, 860], [20, 1280, 720]]) {
    await tab.setFont(font);
    await tab.resize(width, height);
    await expectSchemesToOpenAndGo(tab, `With ${font} pixels at ${width} by ${height}`);
  }

  await tab.setFont(24);
  await tab.resize(390, 800);
  await tab.click("Give it up");
  const spills = (selector) => [...document.querySelectorAll(selector)].map((it) => it.scrollWidth - it.clientWidth);
  assert.deepEqual(await tab.run(spills, "html, .notes"), [0, 0], "On a phone, the page or the notes scroll sideways");

  for (const [width, height] of [[1920, 1080], [390, 800], [844, 390]]) {
    await tab.open(width, height);
    await expectToZoomIn(tab, `At ${width} by ${height}`);
  }
}

async function expectEveryScreenToFit(tab) {
  await tab.open(1440, 860);
  await expectAllToFit(tab, "On opening", 1);

  await tab.keepEightSchemes();
  await tab.scrubTo(1032);
  await expectAllToFit(tab, "With eight schemes and pencil", 2);
  await expectLetteringToGrow(tab);
  await expectSchemesToMoveSooner(tab);

  // This has the longest name and date, "Adopt instead" and "Put back".
  await tab.adopt("Tumble Down");
  for (const [pin, key] of [[1, "Down"], [1, "Left"], [4, "Down"], [4, "Right"]]) await tab.holdKey(`Pin ${pin}`, `Arrow${key}`, 30);
  await tab.clickMiddle("[aria-label='Remove scheme A']");
  await tab.click("Keep this scheme");
  await tab.clickMiddle("[aria-label='Remove scheme B']");
  await tab.click("Know Howe");
  await tab.scrubTo(580);
  await expectAllToFit(tab, "With pins in the table's near corners", 3);
}

await withTab(expectEveryScreenToFit);
await withTab(expectClicksToLand);
