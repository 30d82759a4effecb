// Serves the site to Chromium, where a file of checks plays it by studio.js and reports back.
import { readFile } from "node:fs/promises";
import { basename, join } from "node:path";
import { json } from "node:stream/consumers";
import { sendFile, siteFile, withChromium } from "./chromium.mjs";

// The page's clock stands still from before it loads, so it doesn't matter how long that takes.
const stopClock = `<head><script src="/test/stop-clock.js"></script>`;

async function fileAt(path) {
  if (path === "/test/stop-clock.js") return "performance.now = () => 0;";
  if (path.startsWith("/test/")) return readFile(join(import.meta.dirname, basename(path)));
  const file = await siteFile(path);
  return path === "/index.html" ? String(file).replace("<head>", stopClock) : file;
}

export async function runChecks(file) {
  const checksPage = `<!doctype html><body><script type="module" src="${file}"></script>`;
  const withChecksPage = async path => path === "/test/index.html" ? checksPage : fileAt(path);
  const report = Promise.withResolvers();

  async function respond(request, response) {
    if (request.method !== "POST") return sendFile(request, response, withChecksPage);
    report.resolve(await json(request));
    response.end();
  }

  const unfinished = [{ title: "the checks finish", failure: "Chromium stopped or timed out" }];
  const results = await withChromium(
    { respond, argumentsFor: origin => [`${origin}/test/`] },
    ({ closed }) => Promise.race([report.promise, closed.then(() => unfinished)]),
  );

  for (const { title, failure } of results) {
    console.log(failure ? `FAILED: ${title}: ${failure}` : `ok: ${title}`);
  }
  process.exitCode = results.length === 0 || results.some(result => result.failure) ? 1 : 0;
}
