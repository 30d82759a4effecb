#!/usr/bin/env node
// Checks what the built page shows in a high-contrast theme, which a page test can't turn on. It
// drives Chromium by its DevTools protocol, and compares pictures of the page.
import { setTimeout as sleep } from "node:timers/promises";
import { withChromium } from "./chromium.mjs";

// Two pictures differ clearly if this many pixels differ by a contrast of 3 to 1.
const fewestPixels = 20;

// Headless Chromium otherwise tells the page that nothing can hover.
const withMouse = "--blink-settings=primaryHoverType=2,availableHoverTypes=2";

// Returns a function that sends a command down Chromium's pipe, and waits for its result.
function connect(browser, closed) {
  const awaited = [];
  let unread = "";
  browser.stdio[4].setEncoding("utf8").on("data", text => {
    const messages = (unread + text).split("\0");
    unread = messages.pop();
    for (const message of messages.map(each => JSON.parse(each))) awaited[message.id]?.(message);
  });

  return async (method, params, sessionId) => {
    const { promise, resolve } = Promise.withResolvers();
    const id = awaited.push(resolve) - 1;
    browser.stdio[3].write(`${JSON.stringify({ id, method, params, sessionId })}\0`);
    const stopped = closed.then(() => ({ error: { message: "Chromium stopped or timed out" } }));
    const { result, error } = await Promise.race([promise, stopped]);
    if (error) throw new Error(`${method}: ${error.message}`);
    return result;
  };
}

// This runs in the page, which can decode a picture.
async function countClearPixels(pictures, boxes) {
  const [first, second] = await Promise.all(pictures.map(async base64 => {
    const bytes = Uint8Array.from(atob(base64), letter => letter.charCodeAt(0));
    const bitmap = await createImageBitmap(new Blob([bytes]));
    const pen = new OffscreenCanvas(bitmap.width, bitmap.height).getContext("2d");
    pen.drawImage(bitmap, 0, 0);
    return pen;
  }));

  const lightness = (pixels, at) => [0.2126, 0.7152, 0.0722]
    .reduce((sum, weight, channel) => sum + weight * (pixels[at + channel] / 255) ** 2.2, 0.05);
  return boxes.map(({ x, y, width, height }) => {
    const [a, b] = [first, second].map(pen => pen.getImageData(x, y, width, height).data);
    let count = 0;
    for (let at = 0; at < a.length; at += 4) {
      const ratio = lightness(a, at) / lightness(b, at);
      if (Math.max(ratio, 1 / ratio) >= 3) count += 1;
    }

    return count;
  });
}

// Opens the page in a fresh browser, in a window that's tall enough to show all of it.
async function open(send, origin, scheme, isPhone) {
  const { browserContextId } = await send("Target.createBrowserContext");
  const { targetId } = await send("Target.createTarget", { url: "about:blank", browserContextId });
  const { sessionId } = await send("Target.attachToTarget", { targetId, flatten: true });
  const call = (method, params) => send(method, params, sessionId);

  async function run(code, ...args) {
    const { result, exceptionDetails } = await call("Runtime.evaluate", {
      expression: `(${code})(...${JSON.stringify(args)})`,
      awaitPromise: true,
      returnByValue: true,
    });
    if (exceptionDetails) throw new Error(result.description);
    return result.value;
  }

  const onEach = (selector, code) =>
    run(`wanted => [...document.querySelectorAll(wanted)].map(${code})`, selector);
  const press = selector => run(wanted => document.querySelector(wanted).click(), selector);

  async function waitFor(selector, words = "") {
    const isThere = (wanted, text) => document.querySelector(wanted)?.textContent.includes(text);
    while (!await run(isThere, selector, words)) await sleep(20);
  }

  async function picture() {
    await run(() => document.getAnimations().forEach(animation => animation.finish()));
    return (await call("Page.captureScreenshot")).data;
  }

  const [width, height] = isPhone ? [390, 2400] : [1280, 1600];
  const metrics = { width, height, deviceScaleFactor: 1, mobile: isPhone };
  await call("Emulation.setDeviceMetricsOverride", metrics);
  await call("Emulation.setTouchEmulationEnabled", { enabled: isPhone });
  await call("Emulation.setEmulatedMedia", {
    features: [
      { name: "forced-colors", value: "active" },
      { name: "prefers-color-scheme", value: scheme },
    ],
  });
  await call("Page.navigate", { url: `${origin}/` });
  await waitFor("main");
  if (await run(() => matchMedia("(hover: none)").matches) !== isPhone) {
    throw new Error("The page can't tell whether it has a mouse.");
  }

  const close = () => send("Target.disposeBrowserContext", { browserContextId });
  return { run, onEach, press, waitFor, picture, close };
}

const hide = it => { it.style.opacity = it.style.opacity ? "" : "0"; };

// Each element that matches has to look clearly different after `flip`, which a second call undoes.
// There have to be at least `fewest` of them, and `part` says where in its box to look.
const checks = [
  {
    title: "a switch looks different on and off",
    selector: "[role=switch]",
    fewest: 4,
    flip: it => it.click(),
  },
  {
    title: "a bar and the pad have an edge",
    selector: ".log, .pad",
    fewest: 11,
    flip: hide,
    part: ({ x, y, height }) => ({ x, y: y + height / 4, width: 5, height: height / 2 }),
  },
  { title: "a note of the tune shows", selector: ".mark", fewest: 24, flip: hide },
  {
    title: "a note would look different as the other player's",
    selector: ".step",
    fewest: 24,
    flip: it => ["partner", "you"].forEach(player => it.classList.toggle(player)),
  },
  {
    title: "any shape with no words shows, but for a bar's glow, which has faded",
    selector: "main span:empty:not(.glow)",
    fewest: 29,
    flip: hide,
  },
  {
    title: "a player's sign shows before their name",
    selector: ".tally",
    fewest: 4,
    flip: hide,
    part: box => ({ ...box, width: 12 }),
  },
  {
    title: "any button looks different when it's chosen",
    selector: "[aria-pressed]",
    fewest: 11,
    flip: it => { it.ariaPressed = it.ariaPressed === "false"; },
  },
];

async function checkAll(send, origin, scheme, isPhone) {
  const page = await open(send, origin, scheme, isPhone);
  await page.press(".record");
  await page.press(".log");
  await page.waitFor(".choice");
  await page.press(".transport .primary");
  await page.waitFor(".takes li");

  // While a take is chosen, no switch starts the duet, so the page comes to rest for each check.
  await page.press(".listen");

  for (const { title, selector, fewest, flip, part = box => box } of checks) {
    await page.waitFor(".coach", "Press Play");
    const boxes = await page.onEach(selector, it => it.getBoundingClientRect().toJSON());
    const before = await page.picture();
    await page.onEach(selector, flip);
    const after = await page.picture();
    await page.onEach(selector, flip);

    const counts = await page.run(countClearPixels, [before, after], boxes.map(part));
    const isOk = counts.length >= fewest && counts.every(count => count >= fewestPixels);
    const about = `in ${scheme}, by ${isPhone ? "touch" : "mouse"}, ${title}`;
    console.log(isOk ? `ok: ${about}` : `FAILED: ${about}: the pixels that differ are ${counts}`);
    if (!isOk) process.exitCode = 1;
  }

  await page.close();
}

const options = {
  argumentsFor: () => ["--remote-debugging-pipe", withMouse],
  stdio: ["ignore", "ignore", "ignore", "pipe", "pipe"],
};
await withChromium(options, async ({ origin, browser, closed }) => {
  const send = connect(browser, closed);
  for (const scheme of ["light", "dark"]) {
    for (const isPhone of [false, true]) await checkAll(send, origin, scheme, isPhone);
  }
});
