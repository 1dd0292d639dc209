#!/usr/bin/env node
// Prints the built site to PDF in Chromium, and checks that each day and each sheet starts a new
// page. A page test can't, since it sees the print styles but no pages.
import assert from "node:assert/strict";
import { mkdtempSync, rmSync } from "node:fs";
import { tmpdir } from "node:os";
import { join } from "node:path";
import { setTimeout as sleep } from "node:timers/promises";
import { serveSite, startChromium } from "./lib/chromium.mjs";

const days = [["8", "44", "3"], ["26", "12", "17"], ["38", "33", "21A"]]
  .map((scenes, day) => [`Shoot day ${day + 1}`, ...scenes.map(n => `Sc ${n}`)]);

// The sizes are in inches. Several sheets would fit on the tall paper, and none fits on the short.
const papers = [
  { name: "A4", width: 8.27, height: 11.69, fits: true },
  { name: "Letter", width: 8.5, height: 11, fits: true },
  { name: "tall", width: 8.5, height: 40, fits: true },
  { name: "short", width: 8.5, height: 6, fits: false },
];

// Opens the sample's sheets. Returns a function that presses one of the page's print buttons, and
// one that prints the page as the browser's dialog then would.
async function openSheets(call, url) {
  const { targetId } = await call("Target.createTarget", { url });
  const { sessionId } = await call("Target.attachToTarget", { targetId, flatten: true });
  const run = async expression => (await call("Runtime.evaluate", { expression }, sessionId)).result.value;
  const expression = `
    [...document.querySelectorAll("[role=tab]")].find(tab => tab.innerText == "Sheets")?.click();
    document.querySelector(".sheet") != null`;
  while (!(await run(expression))) await sleep(100);

  async function press(label) {
    await run(`window.asked = false; window.print = () => (window.asked = true);
      document.querySelector("[aria-label='${label}']").click()`);
    while (!(await run("window.asked"))) await sleep(50);
  }

  async function print({ width, height }) {
    const options = { paperWidth: width, paperHeight: height, generateDocumentOutline: true };
    const { data } = await call("Page.printToPDF", { ...options, generateTaggedPDF: true }, sessionId);
    return readPdf(Buffer.from(data, "base64").toString("latin1"));
  }

  return { press, print };
}

// The PDF's outline says which page each heading is on, and how high up, in points.
function readPdf(pdf) {
  const pages = [...pdf.matchAll(/(\d+) 0 obj\s*<<\/Type \/Page\s/g)].map(found => found[1]);
  const headings = [...pdf.matchAll(/\/Title \((Sc \w+|Shoot day \d+)\)\s*\/Dest \[(\d+) 0 R \/XYZ \S+ (\S+)/g)]
    .map(([, title, page, y]) => ({ title, page: pages.indexOf(page), y: Number(y) }))
    .sort((a, b) => a.page - b.page || b.y - a.y);
  return { pageCount: pages.length, headings };
}

function check(paper, { pageCount, headings }, filmingOrder) {
  assert.deepEqual(headings.map(it => it.title), filmingOrder, `the sheets on ${paper.name} paper`);
  for (const { title, y } of headings) {
    const inchesDown = paper.height - y / 72;
    assert.ok(inchesDown < 0.75, `${title} starts ${inchesDown} inches down ${paper.name} paper`);
  }

  assert.equal(headings[0].page, 0, "there's a page before the first sheet");
  if (paper.fits) assert.equal(pageCount, filmingOrder.length, `the pages of ${paper.name} paper`);
  else assert.ok(pageCount > filmingOrder.length, "no sheet ran on to another page");
}

const server = await serveSite();
const profile = mkdtempSync(join(tmpdir(), "page-breaks-"));
const { call, kill } = startChromium(profile);
try {
  const { press, print } = await openSheets(call, `http://127.0.0.1:${server.address().port}/`);
  for (const paper of papers) {
    await press("Print this day: day 2");
    check(paper, await print(paper), days[1]);
    await press("Print sheets");
    check(paper, await print(paper), days.flat());
  }

  // Once a day has been printed, the browser's own menu prints them all again.
  for (const [day, pages] of days.entries()) {
    await press(`Print this day: day ${day + 1}`);
    check(papers[0], await print(papers[0]), pages);
    check(papers[0], await print(papers[0]), days.flat());
  }
} finally {
  await kill();
  server.close();
  rmSync(profile, { recursive: true, force: true, maxRetries: 10 });
}
