#!/usr/bin/env node
// Prints the Chart as the browser's menu does, and reads it back from the paper.
import assert from "node:assert/strict";
import { test } from "node:test";
import { film, wordy } from "./lib/books.mjs";
import { a4, landscape, letter, margin } from "./lib/paper.mjs";
import { withSite } from "./lib/visitor.mjs";

const everyPaper = [a4, letter, landscape(a4), landscape(letter)];
const barHeight = 24; // A bar is under this many points tall, and a row is over it.
const squeezed = texts => texts.map(it => it.text).join("").replace(/\s/g, "");

// A shoot day's name is cut short if it's long, as it is on screen.
const shortened = heading => heading.replace(/^(Shootday\d+W)W*…?/, "$1");

// Gives the scenes and the cells, as someone would find them who had just one page at a time. A cell
// is the words on its bar, or null if it has no bar. Spaces are left out, since lines may wrap.
function readChart(pages) {
  const [scenes, cells, sizes] = [[], new Map(), new Set()];
  for (const [index, page] of pages.entries()) {
    const { texts, boxes } = page;
    for (const { text, x, y, size } of texts) {
      sizes.add(size);
      assert.ok(x < page.width - margin && y < page.height - margin, `"${text}" is off page ${index + 1}`);
    }

    const lefts = texts.filter(it => /^Sc\b/.test(it.text)).map(it => it.x - 8);
    const numbers = texts.filter(it => it.x < margin + 26 && /^\d+$/.test(it.text));
    assert.ok(lefts.length > 0 && numbers.length > 0, `page ${index + 1} has no scene, or no block`);

    const head = Math.max(...texts.filter(it => /^Day \d/.test(it.text)).map(it => it.y)) + 1;
    const inColumn = (it, at) => it.x >= (lefts[at] ?? 0) && it.x < (lefts[at + 1] ?? Infinity);
    const headings = lefts.map((_, at) => shortened(squeezed(texts.filter(it => it.y < head && inColumn(it, at)))));
    scenes.push(...headings.filter(it => !scenes.includes(it)));

    // Each row's words are drawn after its number, and before the next row's.
    for (const [row, number] of numbers.entries()) {
      const words = texts.slice(texts.indexOf(number), row + 1 < numbers.length ? texts.indexOf(numbers[row + 1]) : undefined)
        .filter(it => it.y > head);
      const block = squeezed(words.filter(it => inColumn(it, -1)));
      for (const [at, scene] of headings.entries()) {
        const [x, y] = [lefts[at] + 20, number.y - 3];
        const hasBar = boxes.some(it => it.left < x && x < it.right && it.top < y && y < it.bottom && it.bottom - it.top < barHeight);
        assert.ok(!cells.has(`${block} ${scene}`), `${block} is under ${scene} twice`);
        cells.set(`${block} ${scene}`, hasBar ? squeezed(words.filter(it => inColumn(it, at))) : null);
      }
    }
  }

  return { scenes, cells, sizes };
}

// The same, from a window that's tall enough to have every row drawn. Its sizes are in points too.
async function readScreen(tab) {
  const { headings, rows, sizes } = await tab.run(() => {
    const all = (selector, within = document) => [...within.querySelectorAll(selector)];
    const words = it => it?.textContent.replace(/\s/g, "") ?? null;
    return {
      headings: all(".scene-header").map(words),
      rows: all("tr:has(.name)").map(row => [row.querySelector(".name"), ...all(".scene-cell", row).map(it => it.querySelector(".bar"))].map(words)),
      sizes: all("table :is(th, b, small, .block-number, .bar)").map(it => parseFloat(getComputedStyle(it).fontSize) * 0.75),
    };
  });

  const scenes = headings.map(shortened);
  const cells = new Map(rows.flatMap(([block, ...bars]) => bars.map((bar, at) => [`${block} ${scenes[at]}`, bar])));
  return { scenes, cells, sizes: new Set(sizes) };
}

const blocksOf = cells => [...new Set([...cells.keys()].map(it => it.split(" ")[0]))];

async function assertPrintsWhole(tab, cellCount, papers = everyPaper) {
  const screen = await readScreen(tab);
  assert.equal(screen.cells.size, cellCount, "the cells on screen");
  for (const paper of papers) {
    const { scenes, cells, sizes } = readChart(await tab.print(paper));
    assert.deepEqual(scenes, screen.scenes, `the scenes on ${paper.name}`);
    assert.deepEqual(cells, screen.cells, `the cells on ${paper.name}`);
    assert.deepEqual(blocksOf(cells), blocksOf(screen.cells), `the order of the blocks on ${paper.name}`);
    for (const size of sizes) {
      assert.ok([...screen.sizes].some(it => Math.abs(it - size) < 0.05), `${paper.name} has words of ${size} pt`);
    }
  }

  assert.deepEqual(await readScreen(tab), screen, "the screen, afterward");
}

async function openChart(visit, book) {
  const tab = await visit({ book, height: 2400 });
  await tab.press("Chart");
  return tab;
}

await withSite(async visit => {
  await test("six more scenes are all printed, with the gash that's in the last", async () => {
    const tab = await visit();
    await tab.press("Open Sc 44");
    for (let scene = 44; scene < 50; scene++) await tab.press(`Add a scene after Sc ${scene}`);
    for (const label of ["Add Gash", "Place on Belly", "Chart"]) await tab.press(label);

    for (const [order, first] of [["Story order", "3 8 12 17 21A 26 33 38 44"], ["Filming order", "8 44 3 26 12 17 38 33 21A"]]) {
      await tab.press(order);
      for (const paper of everyPaper) {
        const { scenes, cells } = readChart(await tab.print(paper));
        assert.equal(scenes.map(it => it.match(/Sc(\w+)Day/)[1]).join(" "), `${first} 45 46 47 48 49 50`, paper.name);
        assert.deepEqual(["49", "50"].map(it => cells.get(`18GashBelly Sc${it}Day30`)), [null, "Fresh"], paper.name);
      }
    }
  });

  // These end at, just before and just after the last scene that a page has room for.
  for (const scenes of [1, 4, 5, 6, 7, 8, 14, 15]) {
    await test(`every cell of ${scenes} scenes is printed, at full size`, async () => {
      await assertPrintsWhole(await openChart(visit, film({ scenes, days: 1, blocks: 35 })), scenes * 35);
    });
  }

  await test("120 scenes and 40 blocks are printed whole", async () => {
    const tab = await openChart(visit, film({ scenes: 120, days: 9, blocks: 40 }));
    await assertPrintsWhole(tab, 120 * 40, [a4]);
    await tab.press("Filming order");
    await assertPrintsWhole(tab, 120 * 40, [landscape(letter)]);
  });

  await test("the longest names are printed whole", async () => {
    const tab = await openChart(visit, wordy());
    await tab.press("Filming order");
    await assertPrintsWhole(tab, 9 * 17);
  });

  await test("the paper has just the blocks that a search has left, as they're sorted", async () => {
    const tab = await openChart(visit);
    await tab.type(".toolbar input", "temple");
    await tab.until(() => document.querySelectorAll(".name").length === 3);
    await tab.run(() => document.querySelector(".table-sort").click());
    await tab.until(() => document.querySelector(".name b").textContent === "Left horn");
    await assertPrintsWhole(tab, 9 * 3);
  });
});
