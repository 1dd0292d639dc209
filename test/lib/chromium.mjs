// Serves the built site, and drives a real Chromium, for the scripts in test/.
import assert from "node:assert/strict";
import { spawn } from "node:child_process";
import { once } from "node:events";
import { readFile } from "node:fs/promises";
import { createServer } from "node:http";
import { extname, join } from "node:path";

export async function serveSite() {
  const types = { ".html": "text/html", ".js": "text/javascript", ".css": "text/css" };
  const server = createServer(async (request, response) => {
    const { pathname } = new URL(request.url, "http://127.0.0.1");
    const file = join(process.env.SITE, pathname === "/" ? "index.html" : pathname);
    const body = await readFile(file).catch(() => null);
    response.writeHead(body ? 200 : 404, { "content-type": types[extname(file)] ?? "text/plain" });
    response.end(body);
  });

  await once(server.listen(0, "127.0.0.1"), "listening");
  return server;
}

// Returns a function that calls its DevTools protocol, and one that kills it.
export function startChromium(profile) {
  const flags = ["--headless", "--remote-debugging-pipe", `--user-data-dir=${profile}`];
  if (process.getuid() === 0) flags.push("--no-sandbox"); // It won't start as root otherwise.
  const chromium = spawn(process.env.CHROME_PATH ?? process.env.CHROME ?? "chromium", flags, {
    stdio: ["ignore", "ignore", "ignore", "pipe", "pipe"],
    timeout: 120_000,
    detached: true, // It leads a process group, so that its helpers can be killed with it.
  });

  const waiting = new Map();
  let unread = "";
  chromium.stdio[4].setEncoding("utf8").on("data", text => {
    const messages = (unread + text).split("\0");
    unread = messages.pop();
    for (const reply of messages.map(it => JSON.parse(it))) waiting.get(reply.id)?.(reply);
  });

  chromium.on("exit", () => waiting.forEach(answer => answer({ error: "Chromium has stopped" })));

  const isRunning = () => chromium.exitCode === null && chromium.signalCode === null;

  async function call(method, params, sessionId) {
    assert.ok(isRunning(), `${method}: Chromium has stopped`);
    const id = waiting.size + 1;
    chromium.stdio[3].write(JSON.stringify({ id, method, params, sessionId }) + "\0");
    const reply = await new Promise(answer => waiting.set(id, answer));
    assert.equal(reply.error, undefined, `${method}: ${JSON.stringify(reply.error)}`);
    return reply.result;
  }

  // Its helpers go too, or they would still be writing to the profile.
  const exited = once(chromium, "exit");
  async function kill() {
    if (isRunning()) process.kill(-chromium.pid, "SIGKILL");
    await exited;
  }

  return { call, kill };
}
