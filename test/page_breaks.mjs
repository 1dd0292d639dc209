#!/usr/bin/env node
// Prints the built site to PDF in Chromium, and checks that each day and each sheet starts a new
// page. A page test can't, since it sees the print styles but no pages.
import assert from "node:assert/strict";
import { a4, cutTo, letter } from "./lib/paper.mjs";
import { withSite } from "./lib/visitor.mjs";

const days = [["8", "44", "3"], ["26", "12", "17"], ["38", "33", "21A"]]
  .map((scenes, day) => [`Shoot day ${day + 1}`, ...scenes.map(n => `Sc ${n}`)]);

// Several sheets would fit on the tall paper, and none fits on the short.
const [tall, short] = [cutTo(40), cutTo(6)];
const papers = [a4, letter, tall, short];

function check(paper, pages, filmingOrder) {
  const headings = pages.flatMap(page => page.headings);
  assert.deepEqual(headings.map(it => it.title), filmingOrder, `the sheets on ${paper.name} paper`);
  for (const { title, y } of headings) {
    const inchesDown = y / 72;
    assert.ok(inchesDown < 0.75, `${title} starts ${inchesDown} inches down ${paper.name} paper`);
  }

  assert.ok(pages[0].headings.length > 0, "there's a page before the first sheet");
  if (paper !== short) assert.equal(pages.length, filmingOrder.length, `the pages of ${paper.name} paper`);
  else assert.ok(pages.length > filmingOrder.length, "no sheet ran on to another page");
}

await withSite(async visit => {
  const { until, press, type, countPrints, askToPrint, print } = await visit();
  await press("Sheets");
  for (const paper of papers) {
    await askToPrint("Print this day: day 2");
    check(paper, await print(paper), days[1]);
    await askToPrint("Print sheets");
    check(paper, await print(paper), days.flat());
  }

  // Once a day has been printed, the browser's own menu prints them all again.
  for (const [day, pages] of days.entries()) {
    await askToPrint(`Print this day: day ${day + 1}`);
    check(a4, await print(a4), pages);
    check(a4, await print(a4), days.flat());
  }

  // Whichever scenes are shot, the others still start their own pages, and no page is left blank.
  const whole = day => days[day].slice(1);
  for (const [shot, left] of [
    [whole(0), [...days[1], ...days[2]]],
    [whole(1), [...days[0], ...days[2]]],
    [whole(2), [...days[0], ...days[1]]],
    [["Sc 8", "Sc 12", "Sc 21A"], ["Shoot day 1", "Sc 44", "Sc 3", "Shoot day 2", "Sc 26", "Sc 17", "Shoot day 3", "Sc 38", "Sc 33"]],
  ]) {
    for (const scene of shot) await press(`Shot: ${scene}`);
    for (const paper of papers) {
      await askToPrint("Print sheets");
      check(paper, await print(paper), left);
      if (!left.includes("Shoot day 2")) continue;
      await askToPrint("Print this day: day 2");
      check(paper, await print(paper), days[1].filter(page => left.includes(page)));
    }

    for (const _ of shot) await press("Undo");
  }

  // With every scene shot, no dialog opens.
  for (const scene of [0, 1, 2].flatMap(whole)) await press(`Shot: ${scene}`);
  const dialogs = await countPrints(async () => {
    await press("Print sheets");
    await until(() => document.body.innerText.includes("Every scene is shot."));
    await press("Shot: Sc 12");
  });
  assert.equal(dialogs, 0, "how many dialogs opened");

  // That notice is still on screen, and mustn't be on the next printout.
  await askToPrint("Print sheets");
  const pages = await print(a4);
  check(a4, pages, ["Shoot day 2", "Sc 12"]);
  assert.ok(!pages.flatMap(page => page.texts).some(it => it.text.includes("is shot")));

  // README.md's example takes three pages.
  for (const label of ["Book menu", "New book", "Replace", "Add Gash", "Place on Left thigh", "Add a scene after Sc 1"]) {
    await press(label);
  }

  await type("#story-day", "4");
  for (const label of ["Sheets", "Type a schedule"]) await press(label);
  await type("textarea", "2, 1");
  await press("Apply");
  await askToPrint("Print sheets");
  const example = await print(a4);
  check(a4, example, ["Shoot day 1", "Sc 2", "Sc 1"]);
  assert.match(example[2].texts.map(it => it.text).join(""), /Scabbed → Fresh/);
});
