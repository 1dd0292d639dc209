#!/usr/bin/env node
// Prints the built site to PDF in Chromium, and checks that each day and each sheet starts a new
// page. A page test can't, since it sees the print styles but no pages.
import assert from "node:assert/strict";
import { withSite } from "./lib/visitor.mjs";

const days = [["8", "44", "3"], ["26", "12", "17"], ["38", "33", "21A"]]
  .map((scenes, day) => [`Shoot day ${day + 1}`, ...scenes.map(n => `Sc ${n}`)]);

// The sizes are in inches. Several sheets would fit on the tall paper, and none fits on the short.
const papers = [
  { name: "A4", width: 8.27, height: 11.69, fits: true },
  { name: "Letter", width: 8.5, height: 11, fits: true },
  { name: "tall", width: 8.5, height: 40, fits: true },
  { name: "short", width: 8.5, height: 6, fits: false },
];

// The PDF's outline says which page each heading is on, and how high up, in points.
function readPdf(pdf) {
  const pages = [...pdf.matchAll(/(\d+) 0 obj\s*<<\/Type \/Page\s/g)].map(found => found[1]);
  const headings = [...pdf.matchAll(/\/Title \((Sc \w+|Shoot day \d+)\)\s*\/Dest \[(\d+) 0 R \/XYZ \S+ (\S+)/g)]
    .map(([, title, page, y]) => ({ title, page: pages.indexOf(page), y: Number(y) }))
    .sort((a, b) => a.page - b.page || b.y - a.y);
  return { pageCount: pages.length, headings };
}

function check(paper, pdf, filmingOrder) {
  const { pageCount, headings } = readPdf(pdf);
  assert.deepEqual(headings.map(it => it.title), filmingOrder, `the sheets on ${paper.name} paper`);
  for (const { title, y } of headings) {
    const inchesDown = paper.height - y / 72;
    assert.ok(inchesDown < 0.75, `${title} starts ${inchesDown} inches down ${paper.name} paper`);
  }

  assert.equal(headings[0].page, 0, "there's a page before the first sheet");
  if (paper.fits) assert.equal(pageCount, filmingOrder.length, `the pages of ${paper.name} paper`);
  else assert.ok(pageCount > filmingOrder.length, "no sheet ran on to another page");
}

await withSite(async visit => {
  const { press, askToPrint, print } = await visit();
  await press("Sheets");
  for (const paper of papers) {
    await askToPrint("Print this day: day 2");
    check(paper, await print(paper), days[1]);
    await askToPrint("Print sheets");
    check(paper, await print(paper), days.flat());
  }

  // Once a day has been printed, the browser's own menu prints them all again.
  for (const [day, pages] of days.entries()) {
    await askToPrint(`Print this day: day ${day + 1}`);
    check(papers[0], await print(papers[0]), pages);
    check(papers[0], await print(papers[0]), days.flat());
  }
});
