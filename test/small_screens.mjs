#!/usr/bin/env node
// Reads the sheets on phones, tablets and a narrowed window. A page test can't stand in for this,
// since it has every sheet laid out, where a visitor's browser guesses the size of those out of sight.
import assert from "node:assert/strict";
import { test } from "node:test";
import { film } from "./lib/books.mjs";
import { assertFits, scrollToEnd } from "./lib/fit.mjs";
import { withSite } from "./lib/visitor.mjs";

// Where each match is on the screen, once the first has been scrolled to.
async function boxes(tab, selector) {
  await tab.run(selector => document.querySelector(selector).scrollIntoView({ block: "center" }), selector);
  await tab.drawn();
  return tab.run(selector => {
    return [...document.querySelectorAll(selector)]
      .map(it => ({ ...it.getBoundingClientRect().toJSON(), text: it.textContent.trim() }));
  }, selector);
}

await withSite(async visit => {
  async function openSheets(width, height, options) {
    const tab = await visit({ width, height, touch: true, ...options });
    await tab.press("Sheets");
    await assertFits(tab, "as Sheets opens");
    return tab;
  }

  for (const [width, height] of [[390, 844], [320, 640], [768, 1024], [1024, 768]]) {
    await test(`the sheets fit a screen of ${width} by ${height}`, async () => {
      const tab = await openSheets(width, height);
      const [print] = await boxes(tab, "#day-1 button");
      const [twice] = await boxes(tab, "#day-1 .ready li:nth-child(2) .times");
      const outlines = await boxes(tab, ".sheet:has([aria-label='Dress Sc 8']) .figure");
      assert.deepEqual([print.text, twice.text, outlines.length], ["Print this day", "Goes on twice", 2]);
      for (const box of [print, twice, ...outlines]) {
        assert.ok(0 <= box.left && box.left < box.right && box.right <= width, JSON.stringify(box));
      }

      await scrollToEnd(tab);
    });
  }

  for (const [width, height] of [[390, 844], [320, 640]]) {
    await test(`the schedule's box is all on a phone of ${width} by ${height}`, async () => {
      const tab = await visit({ width, height, touch: true });
      await tab.press("Sheets");
      await tab.press("Type a schedule");
      await tab.until(() => document.getAnimations().length === 0);
      const parts = await tab.run(() => {
        return [...document.querySelectorAll(".schedule-box, .schedule-box button")]
          .map(it => ({ ...it.getBoundingClientRect().toJSON(), text: it.textContent }));
      });

      assert.deepEqual(parts.slice(1).map(it => it.text), ["Cancel", "Apply"]);
      for (const box of parts) {
        assert.ok(box.left >= 0 && box.top >= 0 && box.right <= width && box.bottom <= height, JSON.stringify(box));
      }
    });
  }

  await test("the sheets fit a phone that's turned upright", async () => {
    const tab = await openSheets(844, 390);
    await scrollToEnd(tab);
    await tab.resize(390, 844);
    await assertFits(tab, "once it's turned");
  });

  await test("the sheets fit a window that's narrowed", async () => {
    const tab = await openSheets(1440, 900, { touch: false });
    await scrollToEnd(tab);
    for (const width of [1280, 1000, 720]) {
      await tab.resize(width, 900);
      await assertFits(tab, "once it's narrowed");
    }
  });

  await test("a long film fits a phone, and a day's button brings its page to the top", async () => {
    const tab = await openSheets(390, 844, { book: film({ scenes: 120, days: 30, blocks: 17 }) });
    await tab.press("Show day 20");
    await tab.drawn();
    const top = await tab.run(() => document.querySelector("#day-20").getBoundingClientRect().top);
    assert.ok(0 <= top && top < 30, `day 20 is ${top} px down the screen`);
    await assertFits(tab, "at day 20");

    // It opens and scrolls quickly only because those that are out of sight aren't laid out.
    const laidOut = await tab.run(() => {
      return [...document.querySelectorAll(".sheets h3")]
        .filter(it => it.checkVisibility({ contentVisibilityAuto: true })).length;
    });
    assert.ok(0 < laidOut && laidOut < 10, `${laidOut} of the 150 pages are laid out`);
  });
});
