// What the page has to do when the browser gets in its way. mishaps.mjs runs this in Chromium.
import { check, record, report } from "./studio.js";

function expectEqual(expected, value, what) {
  const [wanted, found] = [expected, value].map(each => JSON.stringify(each));
  if (found !== wanted) throw new Error(`expected ${what} to be ${wanted}, and found ${found}`);
}

await check("if the browser won't copy a link, a warning that stays gives the whole of it", () =>
  record(100, async page => {
    page.refuseToCopy();
    await page.click("Copy a link to Shared take");
    await page.click("Copy a link");

    const warnings = ["take=aaaahaccgsz", "tune=711822918700711822716600"]
      .map(query => `This browser wouldn't copy the link. It's ${location.origin}/?${query}`);
    for (const ms of [16, 30_000]) {
      await page.wait(ms);
      expectEqual(warnings, page.texts(".toast[data-kind=warning] > span").sort(), "the warnings");
    }
  }, "/?take=aaaahaccgsz"));

await check("a hold ends when the window loses the focus, and the duet goes on", () =>
  record(3100, async page => {
    await page.click("Speed up as I play");
    await page.holdKey("g", "KeyG");
    await page.wait(1000);
    await page.loseFocus();
    await page.wait(2000);
    expectEqual(["Pause"], page.texts(".transport .primary"), "the button");
    expectEqual(4, page.texts(".stripe .dot.partner").length, "the count of the partner's notes");
    expectEqual(2, page.texts(".stripe .dot.you").length, "the count of her notes");
  }));

await report();
