#!/usr/bin/env node
// Presses the shortcut for printing while a dialog is open, and reads the PDF that it gives.
import assert from "node:assert/strict";
import { test } from "node:test";
import { readPages } from "./lib/pdf.mjs";
import { withSite } from "./lib/visitor.mjs";

const a4 = { width: 8.27, height: 11.69 };

// The page has to ask to print just once, and keep the key from the browser, which would print too.
async function pressPrintKey(tab, held = "ctrl") {
  await tab.run(() => {
    window.asked = 0;
    window.print = () => window.asked++;
  });
  await tab.pressKey("p", held);
  assert.equal(await tab.run(() => window.asked), 1, "how often the page asked to print");
  assert.ok(await tab.run(() => window.lastKey.defaultPrevented), "the browser was left the key");
}

await withSite(async visit => {
  const plain = await visit();
  await plain.askToPrint("Print sheets");
  const sheets = readPages(await plain.print(a4));
  assert.equal(sheets.length, 12);

  // The boxes count too, since a backdrop would hide the words and leave them in the PDF.
  async function assertPrintsSheets(tab) {
    const pages = readPages(await tab.print(a4));
    assert.equal(pages.length, sheets.length, "the number of pages");
    for (const [at, page] of pages.entries()) assert.deepEqual(page, sheets[at], `page ${at + 1}`);
  }

  async function open(presses, options) {
    const tab = await visit(options);
    await tab.run(() => addEventListener("keydown", key => (window.lastKey = key), true));
    for (const label of presses) await tab.press(label);
    await tab.until(() => document.querySelector("dialog:modal") != null);
    return tab;
  }

  await test("a half-typed schedule is neither printed, applied nor lost", async () => {
    const tab = await open(["Sheets", "Type a schedule"]);
    await tab.run(() => {
      document.querySelector("textarea").setSelectionRange(0, "Forest".length);
      document.execCommand("insertText", false, "Bush");
    });
    await pressPrintKey(tab);
    await assertPrintsSheets(tab);
    await tab.run(() => document.execCommand("insertText", false, " edge"));
    assert.match(await tab.run(() => document.querySelector("textarea").value), /^Bush edge: 8, 44, 3\n/);
  });

  await test("the sheets print from How it works", async () => {
    const tab = await open(["Book menu", "How it works"]);
    await pressPrintKey(tab);
    await assertPrintsSheets(tab);
  });

  await test("the sheets print while a deletion is asked about, and nothing is deleted", async () => {
    const tab = await open(["Open Sc 8", "Delete scene"]);
    await pressPrintKey(tab);
    await assertPrintsSheets(tab);
    await tab.press("Cancel");
    await assertPrintsSheets(tab);
  });
});
