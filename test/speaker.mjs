#!/usr/bin/env node
// Checks the sound that the built page puts out, which a page test can't hear. This file serves the
// site to Chromium, where speaker-checks.js plays it and reports back.
import { spawn } from "node:child_process";
import { once } from "node:events";
import { mkdtemp, readFile, rm } from "node:fs/promises";
import { createServer } from "node:http";
import { tmpdir } from "node:os";
import { basename, join } from "node:path";
import { json } from "node:stream/consumers";
import { findChromium, flagsFor, sendFile } from "./chromium.mjs";

const timeLimitMs = 240_000;
const checksPage = `<!doctype html><body><script type="module" src="speaker-checks.js"></script>`;

// The page's clock stands still from before it loads, so it doesn't matter how long that takes.
const stopClock = `<head><script src="/test/stop-clock.js"></script>`;

async function fileAt(path) {
  if (path === "/test/index.html") return checksPage;
  if (path === "/test/stop-clock.js") return "performance.now = () => 0;";
  if (path.startsWith("/test/")) return readFile(join(import.meta.dirname, basename(path)));
  const file = await readFile(join(process.env.SITE, path));
  return path === "/index.html" ? String(file).replace("<head>", stopClock) : file;
}

const chromium = findChromium();
const report = Promise.withResolvers();
const server = createServer(async (request, response) => {
  if (request.method === "POST") {
    report.resolve(await json(request));
    return response.end();
  }

  await sendFile(request, response, fileAt);
});
await once(server.listen(0, "127.0.0.1"), "listening");

const profile = await mkdtemp(join(tmpdir(), "speaker-"));
const browser = spawn(chromium, [
  ...flagsFor(profile),
  `http://127.0.0.1:${server.address().port}/test/`,
], { stdio: "ignore", timeout: timeLimitMs });
const closed = once(browser, "close");

const unfinished = [{ title: "the checks finish", failure: "Chromium stopped or timed out" }];
const results = await Promise.race([report.promise, closed.then(() => unfinished)]);
browser.kill();
await closed;
server.close();
await rm(profile, { recursive: true, force: true, maxRetries: 10 });

for (const { title, failure } of results) {
  console.log(failure ? `FAILED: ${title}: ${failure}` : `ok: ${title}`);
}
process.exitCode = results.length === 0 || results.some(result => result.failure) ? 1 : 0;
