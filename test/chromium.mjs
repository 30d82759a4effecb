// What the scripts share to start Chromium and serve it the built site.
import { spawn } from "node:child_process";
import { once } from "node:events";
import { existsSync } from "node:fs";
import { mkdtemp, readFile, rm } from "node:fs/promises";
import { createServer } from "node:http";
import { tmpdir } from "node:os";
import { delimiter, extname, join } from "node:path";

const timeLimitMs = 240_000;
const types = { ".html": "text/html", ".js": "text/javascript", ".svg": "image/svg+xml" };

export const siteFile = path => readFile(join(process.env.SITE, path));

export async function sendFile(request, response, fileAt = siteFile) {
  const path = new URL(request.url, "http://127.0.0.1").pathname.replace(/\/$/, "/index.html");
  const body = await fileAt(path).catch(() => null);
  response.writeHead(body ? 200 : 404, { "content-type": types[extname(path)] ?? "text/plain" });
  response.end(body);
}

// Runs `use` with a server and a Chromium that has a new profile, and then removes all three.
// `argumentsFor` is given the server's origin, and returns the rest of Chromium's arguments.
export async function withChromium({ respond = sendFile, argumentsFor, stdio = "ignore" }, use) {
  const chromium = findChromium();
  const server = createServer(respond);
  await once(server.listen(0, "127.0.0.1"), "listening");
  const origin = `http://127.0.0.1:${server.address().port}`;

  const profile = await mkdtemp(join(tmpdir(), "stripes-"));
  const args = [...flagsFor(profile), ...argumentsFor(origin)];
  const browser = spawn(chromium, args, { stdio, timeout: timeLimitMs });
  const closed = once(browser, "close");
  try {
    return await use({ origin, browser, closed });
  } finally {
    browser.kill();
    await closed;
    server.close();
    await rm(profile, { recursive: true, force: true, maxRetries: 10 });
  }
}

function findChromium() {
  const names = ["chromium", "chromium-browser", "google-chrome", "chrome-headless-shell"];
  const folders = process.env.PATH.split(delimiter);
  const paths = folders.flatMap(folder => names.map(name => join(folder, name)));
  const found = process.env.CHROME_PATH ?? paths.find(path => existsSync(path));
  if (!found) throw new Error("This needs Chromium, on PATH or in CHROME_PATH.");
  return found;
}

function flagsFor(profile) {
  return [
    "--headless",
    "--disable-background-networking",
    `--user-data-dir=${profile}`,
    // Root can't have Chromium's sandbox.
    ...(process.getuid?.() === 0 ? ["--no-sandbox"] : []),
  ];
}
