#!/usr/bin/env node
// Prints sheets that are too long for one page, and checks that every page says whose it is.
import assert from "node:assert/strict";
import { test } from "node:test";
import { film, sample, wordy } from "./lib/books.mjs";
import { a4, cutTo, letter, margin } from "./lib/paper.mjs";
import { withSite } from "./lib/visitor.mjs";

const note = "Silicone, mould G4. Pros-Aide, powder the edges, then two coats of sealer.";
const noted = sample(design => ({ ...design, detail: note }));

// Gives the pages of each scene and shoot day, once it has checked that they name it at the top.
async function print(tab, button, paper) {
  await tab.askToPrint(button);
  const owned = new Map();
  let owner;
  for (const [index, page] of (await tab.print(paper)).entries()) {
    if (page.headings.length > 0) {
      owner = page.headings[0].title;
      owned.set(owner, [page]);
      continue;
    }

    const [top] = page.texts.toSorted((a, b) => a.y - b.y || a.x - b.x);
    assert.ok(owner && top?.text === owner && top.y < 54, `page ${index + 1}, of ${owner}, begins "${top?.text}"`);
    owned.get(owner).push(page);
  }

  return owned;
}

// All that's printed for each scene and shoot day, with its size, but for a further page's top line.
function contents(owned) {
  return [...owned].map(([owner, [first, ...further]]) => {
    const body = further.flatMap(page => {
      const top = Math.min(...page.texts.map(it => it.y));
      const below = page.texts.filter(it => it.y > top + 1);
      for (const it of below) assert.ok(it.y - it.size > top, `"${it.text}" runs into ${owner}'s top line`);
      return below;
    });

    const texts = [...first.texts, ...body];
    for (const it of texts) assert.ok(it.y < first.height - margin, `"${it.text}" is off the foot of ${owner}`);
    return [owner, texts.map(it => `${it.text} at ${it.size.toFixed(1)} pt`).sort()];
  });
}

// Each of these runs on in a way of its own. As the paper grows, the breaks fall in new places.
const twoScenes = film({ scenes: 2, days: 1, blocks: 17 });
const books = {
  "long notes": noted,
  "long names": wordy(),
  "many clashes and pieces": film({ scenes: 1, days: 1, blocks: 120 }),
  "many scenes in a day": film({ scenes: 40, days: 1, blocks: 0 }),
  "a note that's taller than a page": sample(it => (it.shape === "note" ? { ...it, detail: "x\n".repeat(150) } : it)),
  "a heading that's taller than a page": { ...twoScenes, days: [{ name: "Stage B ".repeat(400), scenes: [1, 2] }] },
};

await withSite(async visit => {
  for (const paper of [letter, a4]) {
    for (const button of ["Print sheets", "Print this day: day 2"]) {
      await test(`${button}, with a long note on every block, on ${paper.name}`, async () => {
        const tab = await visit({ book: noted });
        await tab.press("Sheets");
        const owned = await print(tab, button, paper);
        const pages = owned.get("Sc 26");
        assert.deepEqual([owned.size, pages.length], [button === "Print sheets" ? 12 : 4, 2]);

        // Its changes are all under "Add", in the left half of the page.
        const changes = pages.flatMap(page => page.texts).filter(it => it.x < paper.width * 36).map(it => it.text);
        const added = changes.slice(changes.indexOf("ADD"));
        const pieces = [
          "Right horn", "Back ridge", "Lichen plates", "Snapped horn", "Stake gash", "Rifle-butt bruise",
          "Dog claws", "Dog bite", "Iron shackle", "Flour-sack wrap", "Ada’s whistle",
        ];
        assert.deepEqual(added.filter(text => pieces.includes(text)), pieces);
      });
    }

    await test(`60 blocks in one scene, on ${paper.name}`, async () => {
      const tab = await visit({ book: film({ scenes: 1, days: 1, blocks: 60 }) });
      const owned = await print(tab, "Print sheets", paper);
      assert.deepEqual([...owned.keys()], ["Shoot day 1", "Sc 1"]);
      for (const [owner, pages] of owned) assert.ok(pages.length > 1, `${owner} didn't run on`);
    });
  }

  for (const [name, book] of Object.entries(books)) {
    await test(`${name}: wherever the pages break, each is named, and nothing is lost or shrunk`, async () => {
      const tab = await visit({ book });
      const unbroken = await print(tab, "Print sheets", cutTo(150));
      assert.ok([...unbroken.values()].every(pages => pages.length === 1));
      for (const height of [5.5, 6.6, 7.7, 8.8, 9.9, 11]) {
        const owned = await print(tab, "Print sheets", cutTo(height));
        assert.deepEqual(contents(owned), contents(unbroken), `on paper that's ${height} inches tall`);
      }
    });
  }

  await test("the warning about an unreadable book gets no page to itself", async () => {
    const tab = await visit({ book: "damaged" });
    await tab.press("Sheets");
    for (const day of [1, 2]) {
      const [first] = (await print(tab, `Print this day: day ${day}`, a4)).get(`Shoot day ${day}`);
      assert.ok(first.texts.some(it => it.text.includes("couldn’t be read")));
    }
  });
});
