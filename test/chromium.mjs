// What the scripts share to start Chromium and serve it the built site.
import { existsSync } from "node:fs";
import { delimiter, extname, join } from "node:path";

const types = { ".html": "text/html", ".js": "text/javascript", ".svg": "image/svg+xml" };

export function findChromium() {
  const names = ["chromium", "chromium-browser", "google-chrome", "chrome-headless-shell"];
  const folders = process.env.PATH.split(delimiter);
  const paths = folders.flatMap(folder => names.map(name => join(folder, name)));
  const found = process.env.CHROME_PATH ?? paths.find(path => existsSync(path));
  if (!found) throw new Error("This needs Chromium, on PATH or in CHROME_PATH.");
  return found;
}

export function flagsFor(profile) {
  return [
    "--headless",
    "--disable-background-networking",
    `--user-data-dir=${profile}`,
    // Root can't have Chromium's sandbox.
    ...(process.getuid?.() === 0 ? ["--no-sandbox"] : []),
  ];
}

export async function sendFile(request, response, fileAt) {
  const path = new URL(request.url, "http://127.0.0.1").pathname.replace(/\/$/, "/index.html");
  const body = await fileAt(path).catch(() => null);
  response.writeHead(body ? 200 : 404, { "content-type": types[extname(path)] ?? "text/plain" });
  response.end(body);
}
