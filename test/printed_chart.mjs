#!/usr/bin/env node
// Prints the Chart as the browser's menu does, and reads it back from the paper.
import assert from "node:assert/strict";
import { test } from "node:test";
import { readPages } from "./lib/pdf.mjs";
import { withSite } from "./lib/visitor.mjs";

const papers = {
  "A4": { width: 8.27, height: 11.69 },
  "Letter": { width: 8.5, height: 11 },
  "A4 landscape": { width: 11.69, height: 8.27 },
  "Letter landscape": { width: 11, height: 8.5 },
};
const margin = (12 / 25.4) * 72;
const squeezed = texts => texts.map(it => it.text).join("").replace(/\s/g, "");

// Gives the scenes and the cells, as someone would find them who had just one page at a time. A cell
// is the words on its bar, or null if it has no bar. Spaces are left out, since lines may wrap.
function readChart(pdf) {
  const [scenes, cells] = [[], new Map()];
  for (const [index, page] of readPages(pdf).entries()) {
    const { texts, boxes } = page;
    for (const { text, x, y } of texts) {
      assert.ok(x < page.width - margin && y < page.height - margin, `"${text}" is off page ${index + 1}`);
    }

    const lefts = texts.filter(it => /^Sc\b/.test(it.text)).map(it => it.x - 8);
    const numbers = texts.filter(it => it.x < margin + 26 && /^\d+$/.test(it.text));
    assert.ok(lefts.length > 0 && numbers.length > 0, `page ${index + 1} has no scene, or no block`);

    const head = Math.max(...texts.filter(it => /^Day \d/.test(it.text)).map(it => it.y)) + 1;
    const inColumn = (it, at) => it.x >= (lefts[at] ?? 0) && it.x < (lefts[at + 1] ?? Infinity);
    const headings = lefts.map((_, at) => squeezed(texts.filter(it => it.y < head && inColumn(it, at))));
    scenes.push(...headings.filter(it => !scenes.includes(it)));

    // Each row's words are drawn after its number, and before the next row's.
    for (const [row, number] of numbers.entries()) {
      const words = texts.slice(texts.indexOf(number), row + 1 < numbers.length ? texts.indexOf(numbers[row + 1]) : undefined)
        .filter(it => it.y > head);
      const block = squeezed(words.filter(it => inColumn(it, -1)));
      for (const [at, scene] of headings.entries()) {
        const [x, y] = [lefts[at] + 20, number.y - 3];
        const hasBar = boxes.some(it => it.left < x && x < it.right && it.top < y && y < it.bottom && it.bottom - it.top < 22);
        assert.ok(!cells.has(`${block} ${scene}`), `${block} is under ${scene} twice`);
        cells.set(`${block} ${scene}`, hasBar ? squeezed(words.filter(it => inColumn(it, at))) : null);
      }
    }
  }

  return { scenes, cells };
}

await withSite(async visit => {
  await test("six more scenes are all printed, with the gash that's in the last", async () => {
    const tab = await visit();
    await tab.press("Open Sc 44");
    for (let scene = 44; scene < 50; scene++) await tab.press(`Add a scene after Sc ${scene}`);
    for (const label of ["Add Gash", "Place on Belly", "Chart"]) await tab.press(label);

    for (const [order, first] of [["Story order", "3 8 12 17 21A 26 33 38 44"], ["Filming order", "8 44 3 26 12 17 38 33 21A"]]) {
      await tab.press(order);
      for (const [name, paper] of Object.entries(papers)) {
        const { scenes, cells } = readChart(await tab.print(paper));
        assert.equal(scenes.map(it => it.match(/Sc(\w+)Day/)[1]).join(" "), `${first} 45 46 47 48 49 50`, name);
        assert.deepEqual(["49", "50"].map(it => cells.get(`18GashBelly Sc${it}Day30`)), [null, "Fresh"], name);
      }
    }
  });
});
