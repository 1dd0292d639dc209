#!/usr/bin/env node
// Presses the shortcut for printing while a dialog is open, and reads the PDF that it gives.
import assert from "node:assert/strict";
import { test } from "node:test";
import { sample } from "./lib/books.mjs";
import { a4 } from "./lib/paper.mjs";
import { withSite } from "./lib/visitor.mjs";

// The page has to ask to print just once, and keep the key from the browser, which would print too.
async function pressPrintKey(tab, held = "ctrl") {
  assert.equal(await tab.countPrints(() => tab.pressKey("p", held)), 1, "how often the page asked to print");
  assert.ok(await tab.run(() => window.lastKey.defaultPrevented), "the browser was left the key");
}

async function moveSceneDown(tab) {
  await tab.run(() => document.querySelector("[aria-label='Move Sc 21A']").focus());
  for (const key of [" ", "ArrowDown", " "]) await tab.pressKey(key);
}

const unnumbered = sample();
unnumbered.story.scenes[0].number = "3,4";

// Every dialog that the page has, and the steps that open it. The question about the open scene goes
// with that scene's screen.
const dialogs = [
  { name: "How it works", steps: ["Chart", "Book menu", "How it works"] },
  { name: "Open a book", steps: ["Book menu", "Open a file…"] },
  { name: "Start a new book?", steps: ["Sheets", "Book menu", "New book"] },
  { name: "Delete Sc 17?", steps: ["Story", "Delete scene"], goes: true },
  { name: "Move Sc 21A?", steps: [moveSceneDown] },
  { name: "Type a schedule", steps: ["Sheets", "Print this day: day 2", "Type a schedule"] },
  { name: "Type a schedule", steps: ["Sheets", "Type a schedule"], book: unnumbered },
];

async function openDialog(tab, steps) {
  for (const step of steps) await (typeof step === "string" ? tab.press(step) : step(tab));
  await tab.until(() => document.querySelector("dialog:modal") != null);
}

// Runs in the page. It gives false once the focus has been everywhere, which includes nowhere.
function putFocus(at) {
  const places = document.querySelectorAll("dialog, dialog :is(button, input, textarea)");
  if (at < places.length) places[at].focus();
  else document.activeElement.blur();
  return at <= places.length;
}

await withSite(async visit => {
  async function printedByButton(book) {
    const tab = await visit({ book });
    await tab.askToPrint("Print sheets");
    return tab.print(a4);
  }

  const usual = await printedByButton();
  assert.equal(usual.length, 12);

  // The boxes count too, since a backdrop would hide the words and leave them in the PDF. Its
  // bookmarks don't, which aren't on the paper, and which a page that's behind a dialog has none of.
  async function assertPrintsSheets(tab, sheets = usual) {
    const pages = await tab.print(a4);
    assert.equal(pages.length, sheets.length, "the number of pages");
    for (const [at, { texts, boxes }] of pages.entries()) {
      assert.deepEqual([texts, boxes], [sheets[at].texts, sheets[at].boxes], `page ${at + 1}`);
    }
  }

  async function open(steps, book) {
    const tab = await visit({ book });
    await tab.run(() => addEventListener("keydown", key => (window.lastKey = key), true));
    await openDialog(tab, steps);
    return tab;
  }

  await test("a half-typed schedule is neither printed, applied nor lost", async () => {
    const tab = await open(["Sheets", "Type a schedule"]);
    await tab.run(() => {
      document.querySelector("textarea").setSelectionRange(0, "Forest".length);
      document.execCommand("insertText", false, "Bush");
    });
    await pressPrintKey(tab);
    await assertPrintsSheets(tab);
    await tab.run(() => document.execCommand("insertText", false, " edge"));
    assert.match(await tab.run(() => document.querySelector("textarea").value), /^Bush edge: 8, 44, 3\n/);
  });

  await test("the sheets print from How it works", async () => {
    const tab = await open(["Book menu", "How it works"]);
    await pressPrintKey(tab);
    await assertPrintsSheets(tab);
  });

  await test("the sheets print while a deletion is asked about, and nothing is deleted", async () => {
    const tab = await open(["Open Sc 8", "Delete scene"]);
    await pressPrintKey(tab);
    await assertPrintsSheets(tab);
    await tab.press("Story");
    await tab.press("Open Sc 8");
  });

  for (const { name, steps, book, goes } of dialogs) {
    await test(`${name} prints as the button does, wherever the focus is, and changes nothing`, async () => {
      const tab = await open(steps, book);
      for (let at = 0; await tab.run(putFocus, at); at++) {
        await pressPrintKey(tab, at % 2 === 0 ? "ctrl" : "meta");
        assert.equal(await tab.run(() => document.querySelector("dialog:modal h2")?.textContent), goes ? undefined : name);
        if (at === 0) await assertPrintsSheets(tab, book && (await printedByButton(book)));
        if (goes) await openDialog(tab, steps);
      }

      assert.ok(await tab.run(() => document.querySelector("[aria-label=Undo]").disabled), "the book was changed");
    });
  }

  await test("with every scene shot, it says so and prints nothing", async () => {
    const tab = await open(["Book menu", "How it works"], { ...sample(), shot: sample().order });
    assert.equal(await tab.countPrints(() => tab.pressKey("p", "ctrl")), 0, "how often the page asked to print");
    assert.equal(await tab.run(() => document.querySelector(".toast > span")?.textContent), "Every scene is shot.");
  });
});
