#!/usr/bin/env node
// Checks what the built page shows in a high-contrast theme, which a page test can't turn on. It
// drives Chromium by its DevTools protocol, and compares pictures of the page.
import { spawn } from "node:child_process";
import { once } from "node:events";
import { mkdtemp, readFile, rm } from "node:fs/promises";
import { createServer } from "node:http";
import { tmpdir } from "node:os";
import { join } from "node:path";
import { findChromium, flagsFor, sendFile } from "./chromium.mjs";

const timeLimitMs = 480_000;

// Two pictures differ clearly if this many pixels differ by a contrast of 3 to 1.
const fewestPixels = 20;

const server = createServer((request, response) =>
  sendFile(request, response, path => readFile(join(process.env.SITE, path))));
await once(server.listen(0, "127.0.0.1"), "listening");

const profile = await mkdtemp(join(tmpdir(), "contrast-"));
const browser = spawn(findChromium(), [...flagsFor(profile), "--remote-debugging-pipe"], {
  stdio: ["ignore", "ignore", "ignore", "pipe", "pipe"],
  timeout: timeLimitMs,
});
const closed = once(browser, "close");

const awaited = [];
let unread = "";
browser.stdio[4].setEncoding("utf8").on("data", text => {
  const messages = (unread + text).split("\0");
  unread = messages.pop();
  for (const message of messages.map(each => JSON.parse(each))) awaited[message.id]?.(message);
});

async function send(method, params, sessionId) {
  const { promise, resolve } = Promise.withResolvers();
  const id = awaited.push(resolve) - 1;
  browser.stdio[3].write(`${JSON.stringify({ id, method, params, sessionId })}\0`);
  const stopped = closed.then(() => ({ error: { message: "Chromium stopped or timed out" } }));
  const { result, error } = await Promise.race([promise, stopped]);
  if (error) throw new Error(`${method}: ${error.message}`);
  return result;
}

// This runs in the page, which can decode a picture.
async function countClearPixels(...pictures) {
  const [first, second] = await Promise.all(pictures.map(async base64 => {
    const bytes = Uint8Array.from(atob(base64), letter => letter.charCodeAt(0));
    const bitmap = await createImageBitmap(new Blob([bytes]));
    const pen = new OffscreenCanvas(bitmap.width, bitmap.height).getContext("2d");
    pen.drawImage(bitmap, 0, 0);
    return pen.getImageData(0, 0, bitmap.width, bitmap.height).data;
  }));

  const lightness = (pixels, at) => [0.2126, 0.7152, 0.0722]
    .reduce((sum, weight, channel) => sum + weight * (pixels[at + channel] / 255) ** 2.2, 0.05);
  let count = 0;
  for (let at = 0; at < first.length; at += 4) {
    const ratio = lightness(first, at) / lightness(second, at);
    if (Math.max(ratio, 1 / ratio) >= 3) count += 1;
  }

  return count;
}

// Opens the page in a fresh browser, in a window that's tall enough to show all of it.
async function open(scheme, isPhone) {
  const { browserContextId } = await send("Target.createBrowserContext");
  const { targetId } = await send("Target.createTarget", { url: "about:blank", browserContextId });
  const { sessionId } = await send("Target.attachToTarget", { targetId, flatten: true });
  const call = (method, params) => send(method, params, sessionId);

  async function run(code, ...args) {
    const { result, exceptionDetails } = await call("Runtime.evaluate", {
      expression: `(${code})(...${JSON.stringify(args)})`,
      awaitPromise: true,
      returnByValue: true,
    });
    if (exceptionDetails) throw new Error(result.description);
    return result.value;
  }

  const count = selector => run(wanted => document.querySelectorAll(wanted).length, selector);

  // Runs `code` on one of the elements that match.
  const on = (selector, place, code) =>
    run(`(wanted, at) => (${code})(document.querySelectorAll(wanted)[at])`, selector, place);

  async function waitFor(selector) {
    while (await count(selector) === 0) await new Promise(resolve => setTimeout(resolve, 20));
  }

  const boxOf = (selector, place) => on(selector, place, it => it.getBoundingClientRect().toJSON());

  async function picture({ x, y, width, height }) {
    await run(() => document.getAnimations().forEach(animation => animation.finish()));
    return (await call("Page.captureScreenshot", { clip: { x, y, width, height, scale: 1 } })).data;
  }

  // Whether this part of the window clearly changes as `flip` is run, which is then run again.
  async function changes(box, flip) {
    const before = await picture(box);
    await flip();
    const after = await picture(box);
    await flip();
    return await run(countClearPixels, before, after) >= fewestPixels;
  }

  const hide = (selector, place) =>
    on(selector, place, it => { it.style.opacity = it.style.opacity ? "" : "0"; });
  const press = (selector, place = 0) => on(selector, place, it => it.click());

  const [width, height] = isPhone ? [390, 2400] : [1280, 1600];
  const metrics = { width, height, deviceScaleFactor: 1, mobile: isPhone };
  await call("Emulation.setDeviceMetricsOverride", metrics);
  await call("Emulation.setTouchEmulationEnabled", { enabled: isPhone });
  await call("Emulation.setEmulatedMedia", {
    features: [
      { name: "forced-colors", value: "active" },
      { name: "prefers-color-scheme", value: scheme },
    ],
  });
  await call("Page.navigate", { url: `http://127.0.0.1:${server.address().port}/` });
  await waitFor("main");
  const close = () => send("Target.disposeBrowserContext", { browserContextId });
  return { count, on, waitFor, boxOf, changes, hide, press, close };
}

// Each check is about every element that matches, of which there have to be at least so many.
const checks = [
  ["a switch looks different on and off", "[role=switch]", 4, async (page, ...which) =>
    page.changes(await page.boxOf(...which), () => page.press(...which))],

  ["a bar and the pad have an edge", ".log, .pad", 11, async (page, ...which) => {
    // Nothing else is drawn in this strip down its left side.
    const { x, y, height } = await page.boxOf(...which);
    const side = { x, y: y + height / 4, width: 5, height: height / 2 };
    return page.changes(side, () => page.hide(...which));
  }],

  ["a note of the tune shows", ".mark", 24, async (page, ...which) =>
    page.changes(await page.boxOf(...which), () => page.hide(...which))],

  ["a note would look different as the other player's", ".step", 24, async (page, ...which) => {
    const swap = () => page.on(...which, it => {
      for (const player of ["partner", "you"]) it.classList.toggle(player);
    });
    return page.changes(await page.boxOf(...which), swap);
  }],
];

async function checkAll(scheme, isPhone) {
  const page = await open(scheme, isPhone);
  await page.press(".record");
  await page.press(".log");
  await page.waitFor(".choice");
  await page.press(".transport .primary");
  await page.waitFor(".takes li");

  // While a take is chosen, no switch starts the duet, so nothing else changes the pictures.
  await page.press(".listen");
  await page.waitFor(".choice");

  for (const [title, selector, fewest, check] of checks) {
    const count = await page.count(selector);
    const failed = [];
    for (let place = 0; place < count; place += 1) {
      if (!await check(page, selector, place)) failed.push(place + 1);
    }

    const isOk = count >= fewest && failed.length === 0;
    const about = `in ${scheme}, by ${isPhone ? "touch" : "mouse"}, ${title}`;
    console.log(isOk ? `ok: ${about}` : `FAILED: ${about}: [${failed}] of ${count} ${selector}`);
    if (!isOk) process.exitCode = 1;
  }

  await page.close();
}

try {
  for (const scheme of ["light", "dark"]) {
    for (const isPhone of [false, true]) await checkAll(scheme, isPhone);
  }
} finally {
  browser.kill();
  await closed;
  server.close();
  await rm(profile, { recursive: true, force: true, maxRetries: 10 });
}
