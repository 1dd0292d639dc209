#!/usr/bin/env node
// Prints sheets that are too long for one page, and checks that every page says whose it is.
import assert from "node:assert/strict";
import { test } from "node:test";
import { film, sample } from "./lib/books.mjs";
import { readPages } from "./lib/pdf.mjs";
import { withSite } from "./lib/visitor.mjs";

const papers = { Letter: { width: 8.5, height: 11 }, A4: { width: 8.27, height: 11.69 } };
const note = "Silicone, mould G4. Pros-Aide, powder the edges, then two coats of sealer.";
const noted = sample(design => ({ ...design, detail: note }));

// Gives the pages of each scene and shoot day, once it has checked that they name it at the top.
async function print(tab, button, paper) {
  await tab.askToPrint(button);
  const owned = new Map();
  let owner;
  for (const [index, page] of readPages(await tab.print(paper)).entries()) {
    if (page.headings.length > 0) {
      owner = page.headings[0].title;
      owned.set(owner, [page]);
      continue;
    }

    const [top] = page.texts.toSorted((a, b) => a.y - b.y || a.x - b.x);
    assert.ok(owner && top?.text === owner && top.y < 54, `page ${index + 1}, of ${owner}, begins "${top?.text}"`);
    owned.get(owner).push(page);
  }

  return owned;
}

await withSite(async visit => {
  for (const [name, paper] of Object.entries(papers)) {
    for (const button of ["Print sheets", "Print this day: day 2"]) {
      await test(`${button}, with a long note on every block, on ${name}`, async () => {
        const tab = await visit({ book: noted });
        await tab.press("Sheets");
        const pages = (await print(tab, button, paper)).get("Sc 26");
        assert.equal(pages.length, 2);

        // Its changes are all under "Add", in the left half of the page.
        const changes = pages.flatMap(page => page.texts).filter(it => it.x < paper.width * 36).map(it => it.text);
        const added = changes.slice(changes.indexOf("ADD"));
        const pieces = [
          "Right horn", "Back ridge", "Lichen plates", "Stake gash", "Iron shackle", "Rifle-butt bruise",
          "Snapped horn", "Dog claws", "Dog bite", "Flour-sack wrap", "Ada’s whistle",
        ];
        assert.deepEqual(added.filter(text => pieces.includes(text)), pieces);
      });
    }

    await test(`60 blocks in one scene, on ${name}`, async () => {
      const tab = await visit({ book: film({ scenes: 1, days: 1, blocks: 60 }) });
      const owned = await print(tab, "Print sheets", paper);
      assert.deepEqual([...owned.keys()], ["Shoot day 1", "Sc 1"]);
      for (const [owner, pages] of owned) assert.ok(pages.length > 1, `${owner} didn't run on`);
    });
  }
});
