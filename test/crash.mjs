#!/usr/bin/env node
// Kills Chromium a moment after an edit, as a crash would, and checks that the edit is still there.
// A page test can't, since its browser always closes in good order.
import assert from "node:assert/strict";
import { mkdtempSync, rmSync } from "node:fs";
import { tmpdir } from "node:os";
import { join } from "node:path";
import { setTimeout as sleep } from "node:timers/promises";
import { serveSite, startChromium } from "./lib/chromium.mjs";

const field = `document.querySelector("[aria-label=Film]")`;

// Opens the page, runs `steps` on its Film field, and then kills the browser.
async function visit(url, profile, steps) {
  const { call, kill } = startChromium(profile);
  try {
    const { targetId } = await call("Target.createTarget", { url });
    const { sessionId } = await call("Target.attachToTarget", { targetId, flatten: true });
    const run = expression => call("Runtime.evaluate", { expression }, sessionId);
    const read = async () => (await run(`${field}?.value`)).result.value;
    async function type(text) {
      await run(`${field}.focus(); ${field}.select()`);
      await call("Input.insertText", { text }, sessionId);
    }

    while ((await read()) === undefined) await sleep(100);
    await steps({ read, type });
  } finally {
    await kill();
  }
}

const server = await serveSite();
const url = `http://127.0.0.1:${server.address().port}/`;
const profile = mkdtempSync(join(tmpdir(), "crash-"));
try {
  await visit(url, profile, async film => {
    // Chromium writes a first change to disk in five seconds, and then puts off the next for a minute.
    for (const name of ["First draft", "Second draft"]) {
      await film.type(name);
      await sleep(7000);
    }
  });

  await visit(url, profile, async film => {
    // What a crash has taken is put back a moment after the page opens.
    for (let tries = 0; tries < 100 && (await film.read()) !== "Second draft"; tries++) await sleep(100);
    assert.equal(await film.read(), "Second draft");
  });
} finally {
  server.close();
  rmSync(profile, { recursive: true, force: true, maxRetries: 10 });
}
