#!/usr/bin/env node
// Checks that no screen runs off the side or cuts anything off, at any width from 320 px: as it
// opens, as it's scrolled, and after the window has been wider or narrower.
import { test } from "node:test";
import { wordy } from "./lib/books.mjs";
import { assertFits, scrollToEnd } from "./lib/fit.mjs";
import { withSite } from "./lib/visitor.mjs";

const [narrowest, widest, height] = [320, 1440, 1400];

// Runs in the page. A layout has least room just where it begins, so these are the widths on each
// side of every one that the styles name.
function breakpoints() {
  const styles = [...document.styleSheets].flatMap(sheet => [...sheet.cssRules]).map(rule => rule.cssText);
  return [...styles.join("").matchAll(/@media[^{]*width[ :<=>]+([\d.]+)(r?em|px)/g)]
    .map(([, size, unit]) => Math.round(size * (unit === "px" ? 1 : 16)))
    .flatMap(width => [width - 1, width, width + 1]);
}

// Each is what's pressed to get there. A screen is checked behind its dialog too.
function screens(book) {
  const [scene, block] = book ? ["WWWWWWW8", "W".repeat(40)] : ["38", "Stake gash"];
  return [
    [`Open Sc ${scene}`, `Edit #5 ${block}`],
    [`Open Sc ${scene}`, "Delete scene"],
    ["Chart", "Filming order"],
    ["Chart", "Book menu", "How it works"],
    ["Sheets"],
    ["Sheets", `Shot: Sc ${scene}`],
    ["Sheets", "Type a schedule"],
  ];
}

async function sweep(tab, presses) {
  for (const label of presses) await tab.press(label);
  await assertFits(tab, "as it opens");
  await scrollToEnd(tab);
  await tab.resize(widest, height);
  await tab.run(() => scrollTo(0, 0));
  await scrollToEnd(tab);

  const widths = new Set([narrowest, ...(await tab.run(breakpoints))]);
  for (const width of [...widths].filter(it => it >= narrowest).sort((a, b) => b - a)) {
    await tab.resize(width, height);
    for (const part of [0, 0.5, 1]) {
      await tab.run(part => scrollTo(0, part * document.documentElement.scrollHeight), part);
      await tab.drawn();
      await assertFits(tab, "once it's narrowed");
    }
  }
}

// Most of the time goes in waiting for frames, so several tabs are open at once.
await withSite(visit => test("every screen fits", { concurrency: 4 }, async suite => {
  const tests = [];

  // Words and controls are larger on a touch screen, and a window gives up room to its scroll bar.
  for (const [device, touch] of [["a touch screen", true], ["a window", false]]) {
    for (const [name, book] of [["the sample", undefined], ["a wordy book", wordy()]]) {
      for (const presses of screens(book)) {
        tests.push(suite.test(`${presses.join(", ")}: ${name} on ${device}`, async () => {
          const tab = await visit({ width: narrowest, height, touch, book });
          await sweep(tab, presses).finally(tab.close);
        }));
      }
    }
  }

  await Promise.all(tests);
}));
