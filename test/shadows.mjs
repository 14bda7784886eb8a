#!/usr/bin/env node
// The page tests show that the shadows' paths are the ones that stop hills. This reads the pixels,
// to show that those paths are what's seen.
import assert from "node:assert/strict";
import { withTab } from "./browser.mjs";

// The next three functions run in the page.

// Finds each level surface, with the shadow that falls on it. Where that ought to be comes from its
// path and its surface's place, so no style of the shadow's own can move it.
function findSurfaces() {
  const all = (selector, within = document) => [...within.querySelectorAll(selector)];
  const surface = (name, parts, shadow) => {
    const plumPath = all(".plum", shadow.parentNode)[0]?.getAttribute("d") ?? "";
    return { name, parts, shadow, path: shadow.getAttribute("d"), plumPath };
  };
  window.surfaces = [
    surface("the table", all(".model .table, .model .water"), all(".on-table")[0]),
    ...all(".hill").flatMap((hill) => {
      const name = hill.classList.value.match(/hill-(\w+)/)[1];
      return all(".face", hill).map((face, level) =>
        surface(`${name} ${level}`, all(".face, .dial", face.parentNode), all(".shade > .shadow", face.parentNode)[0]),
      );
    }),
  ];
}

// As "bare", the model has none of those shadows. As "keyed", each surface also has a color that gives
// its number, with a blue of its own for a sundial.
function show(stage) {
  for (const [index, { parts, shadow }] of surfaces.entries()) {
    shadow.parentNode.style.visibility = stage === "usual" ? "" : "hidden";
    for (const part of parts) {
      if (stage !== "keyed") part.removeAttribute("style");
      else part.style.fill = `rgb(${index} ${255 - index} ${part.matches(".dial") ? 1 : 0})`;
    }
  }
}

// For each surface, counts the pixels that are rightly dark, and those that are wrongly dark or light.
// It does the same for the plum.
function compare(...pictures) {
  const [usual, bare, keyed] = pictures.map((it) => new Uint32Array(it.data.buffer));
  const { width, height } = pictures[0];
  const pen = new OffscreenCanvas(width, height).getContext("2d", { willReadFrequently: true });
  const rows = (top, count) => new Uint32Array(pen.getImageData(0, top, width, count).data.buffer);
  const channels = (pixel) => [pixel & 255, (pixel >> 8) & 255, (pixel >> 16) & 255];
  const light = (pixel) => channels(pixel).reduce((a, b) => a + b);
  const redness = (pixel) => channels(pixel)[0] - channels(pixel)[1];

  // A pixel at an edge is a blend, so only those that are like their neighbors are judged.
  const isInside = (picture, at) => [-width, -1, 1, width].every((step) => picture[at + step] === picture[at]);
  const visible = surfaces.map(() => []);
  for (let at = 0; at < keyed.length; at += 1) {
    const [red, green, blue] = channels(keyed[at]);
    if (red + green === 255 && blue <= 1 && isInside(keyed, at)) visible[red]?.push(at);
  }

  return surfaces.map(({ name, parts, path, plumPath }, index) => {
    const counts = { name, dark: 0, darkOnDial: 0, missing: 0, stray: 0, plum: 0, plumOnDial: 0, miscolored: 0 };
    if (visible[index].length === 0) return counts;

    const [top, bottom] = [visible[index][0], visible[index].at(-1)].map((at) => Math.floor(at / width));
    const filled = (path) => {
      pen.resetTransform();
      pen.clearRect(0, top - 1, width, bottom - top + 3);
      pen.setTransform(new DOMMatrix().scale(devicePixelRatio).multiply(parts[0].getScreenCTM()));
      pen.fill(new Path2D(path));
      return rows(top - 1, bottom - top + 3);
    };
    const [cast, stolen, start] = [filled(path), filled(plumPath), (top - 1) * width];
    for (const at of visible[index].filter((at) => isInside(cast, at - start))) {
      const isDark = light(usual[at]) < 0.85 * light(bare[at]);
      const cover = cast[at - start] >>> 24;
      if (cover === 0 && isDark) counts.stray += 1;
      if (cover === 255) counts[isDark ? "dark" : "missing"] += 1;
      if (isDark && channels(keyed[at])[2] === 1) counts.darkOnDial += 1;
    }
    for (const at of visible[index].filter((at) => isInside(stolen, at - start))) {
      // As with the dark, that's about half covered. The grey adds no redness at all.
      const isPlum = redness(usual[at]) > redness(bare[at]) + 45;
      if (stolen[at - start] >>> 24 === (isPlum ? 0 : 255)) counts.miscolored += 1;
      if (isPlum) counts.plum += 1;
      if (isPlum && channels(keyed[at])[2] === 1) counts.plumOnDial += 1;
    }
    return counts;
  });
}

async function expectShadowsAsCast(tab, scene) {
  await tab.run(findSurfaces);
  const screenshots = [await tab.screenshot()];
  for (const stage of ["bare", "keyed"]) {
    await tab.run(show, stage);
    screenshots.push(await tab.screenshot());
  }

  await tab.run(show, "usual");
  const [table, ...terraces] = await tab.runOnPictures(compare, screenshots);
  const wrong = [table, ...terraces].filter((it) => it.missing + it.stray + it.miscolored > 0);
  assert.equal(wrong.length, 0, `${scene}, shadows aren't seen as they're cast: ${JSON.stringify(wrong.slice(0, 3))}`);
  assert.ok(table.dark > 1000, `${scene}, no shadow is seen on the table`);
  assert.ok(terraces.some((it) => it.dark > 0), `${scene}, no shadow is seen on a terrace`);
  return { table, terraces };
}

// On a phone, a sundial is too small to have a pixel that isn't at an edge.
async function expectThreeFrozen(tab, terraces) {
  const rows = await tab.run(() => [...document.querySelectorAll("tr:has(.frozen)")].map((it) => it.innerText));
  assert.deepEqual(rows.map((it) => it.replace(/^\s*\d+/, "").trim().replace(/\s+/g, " ")).sort(), [
    "Impos Tor frozen by Vic Tor",
    "Out Law frozen by Bye Law",
    "Tumble Down frozen by Bye Law",
  ]);
  const shaded = terraces.filter((it) => it.darkOnDial > 0).map((it) => it.name);
  assert.deepEqual(shaded.sort(), ["impos_tor 0", "out_law 0", "tumble_down 0"]);
}

// Two of the screen's pixels go to one of the page's each way, so 400 would fill a square of 10.
async function expectPlumOnTumbleDown(tab, scene, showsDial) {
  const { table, terraces } = await expectShadowsAsCast(tab, scene);
  assert.ok(table.plum > 400, `${scene}, only ${table.plum} pixels of the table are plum`);
  const { plum, plumOnDial } = terraces.find((it) => it.name === "tumble_down 0");
  assert.ok((showsDial ? plumOnDial : plum) > 0, `${scene}, the plum doesn't reach Tumble Down`);
}

await withTab(async (tab) => {
  for (const [width, height] of [[1440, 860], [390, 800], [800, 390]]) {
    await tab.open(width, height);
    await tab.scrubTo(1300);
    const { terraces } = await expectShadowsAsCast(tab, `On 5 November at ${width} by ${height}`);
    if (width === 1440) await expectThreeFrozen(tab, terraces);

    // Any Howe's shadow and Bye Law's overlap, and each is the thief's in turn. On the second
    // date, Out Law's name is in front of the sundial.
    await tab.click("Tumble Down");
    for (const tick of [1101, 1161]) {
      await tab.scrubTo(tick);
      await expectPlumOnTumbleDown(tab, `At tick ${tick}, at ${width} by ${height}`, width === 1440 && tick === 1101);
    }

    // This shows the whole table, with pins, notes and pencil.
    await tab.adopt("Out Law");
    await tab.pressIn("Pin 1", "ArrowDown");
    await tab.scrubTo(2100);
    await expectShadowsAsCast(tab, `On 15 December, rerouted, at ${width} by ${height}`);
  }
});
