// Uses the built site as a visitor would, in a Chromium that's set up in no special way.
import assert from "node:assert/strict";
import { mkdtempSync, rmSync } from "node:fs";
import { tmpdir } from "node:os";
import { join } from "node:path";
import { setTimeout as sleep } from "node:timers/promises";
import { serveSite, startChromium } from "./chromium.mjs";
import { readPages } from "./pdf.mjs";

// Hands `steps` a function that opens the site in a tab, with storage of its own.
export async function withSite(steps) {
  const server = await serveSite();
  const profile = mkdtempSync(join(tmpdir(), "visitor-"));
  const { call, kill } = startChromium(profile);
  try {
    await steps(options => openTab(call, `http://127.0.0.1:${server.address().port}/`, options));
  } finally {
    await kill();
    server.close();
    rmSync(profile, { recursive: true, force: true, maxRetries: 10 });
  }
}

// Runs in the page, which then counts each time that it asks to print, and opens no dialog.
function standInForPrint() {
  window.timesAsked = 0;
  window.print = () => window.timesAsked++;
}

// It opens on the sample, unless it's given a book, or "damaged" for one that it can't read. A
// phone or a tablet has `touch`.
async function openTab(call, url, { width = 1280, height = 800, touch = false, book } = {}) {
  const { browserContextId } = await call("Target.createBrowserContext");
  const { targetId } = await call("Target.createTarget", { url: "about:blank", browserContextId });
  const { sessionId } = await call("Target.attachToTarget", { targetId, flatten: true });
  const send = (method, params) => call(method, params, sessionId);
  const source = (work, args) => `(${work})(...${JSON.stringify(args)})`;

  // Calls `work` in the page, so it sees nothing of this script but its arguments.
  async function run(work, ...args) {
    const options = { expression: source(work, args), returnByValue: true, awaitPromise: true };
    const { result, exceptionDetails } = await send("Runtime.evaluate", options);
    assert.equal(exceptionDetails?.exception.description, undefined);
    return result.value;
  }

  async function until(work, ...args) {
    for (let tries = 0; !(await run(work, ...args)); tries++) {
      assert.ok(tries < 600, `this never came true: ${source(work, args)}`);
      await sleep(50);
    }
  }

  // Which sheets are in sight is only found while one frame is drawn, and shows in the next.
  const drawn = () => run(() => new Promise(done => requestAnimationFrame(() => requestAnimationFrame(done))));

  async function resize(width, height) {
    await send("Emulation.setDeviceMetricsOverride", { width, height, deviceScaleFactor: 1, mobile: touch });
    await drawn();
  }

  async function press(label) {
    await until(label => {
      const named = it => (it.ariaLabel ?? it.textContent.trim()) === label;
      const control = [...document.querySelectorAll("button, [type=checkbox], [role=tab], [role=menuitem]")].find(named);
      control?.click();
      return control != null;
    }, label);
    await drawn();
  }

  // Replaces what's in a field, and then leaves it.
  async function type(selector, text) {
    await run((selector, text) => {
      const field = document.querySelector(selector);
      field.focus();
      field.select();
      document.execCommand("insertText", false, text);
      field.blur();
    }, selector, text);
    await drawn();
  }

  // Presses a key wherever the focus is, while `held` is down.
  async function pressKey(key, held) {
    const modifiers = { ctrl: 2, meta: 4 }[held] ?? 0;
    for (const type of ["keyDown", "keyUp"]) await send("Input.dispatchKeyEvent", { type, key, modifiers });
    await drawn();
  }

  // How often the page asks to print while `steps` are taken.
  async function countPrints(steps) {
    await run(() => (window.timesAsked = 0));
    await steps();
    return run(() => window.timesAsked);
  }

  // Presses one of the page's print buttons, and waits for the page to ask.
  const askToPrint = label => countPrints(async () => {
    await press(label);
    await until(() => window.timesAsked > 0);
  });

  // The pages that the browser's dialog would now give, on one of paper.mjs's papers.
  async function print({ width, height }) {
    const options = { paperWidth: width, paperHeight: height, generateDocumentOutline: true };
    const { data } = await send("Page.printToPDF", { ...options, generateTaggedPDF: true });
    return readPages(Buffer.from(data, "base64").toString("latin1"));
  }

  const close = () => call("Target.disposeBrowserContext", { browserContextId });

  await send("Page.enable");
  await send("Emulation.setTouchEmulationEnabled", { enabled: touch });
  await resize(width, height);
  if (book) {
    const store = text => localStorage.setItem("book", text);
    await send("Page.addScriptToEvaluateOnNewDocument", { source: source(store, [JSON.stringify(book)]) });
  }

  await send("Page.navigate", { url });
  await until(() => document.querySelector("[role=tab]") != null);
  const isRefused = await run(() => document.querySelector("main > .alert") != null);
  assert.equal(isRefused, book === "damaged", "whether the book was refused");
  await run(standInForPrint);
  return { run, until, drawn, resize, press, type, pressKey, countPrints, askToPrint, print, close };
}
