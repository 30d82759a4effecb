// What the page has to sound like. speaker.mjs runs this in Chromium.
import { check, record, report, samplesPerMs } from "./studio.js";

// Five equal steps to the octave.
const barHz = [220, 253, 290, 333, 383, 440, 505, 581, 667, 766];
const waterhole = [7, 1, 1, 8, 2, 2, 9, 1, 8, 7, 0, 0, 7, 1, 1, 8, 2, 2, 7, 1, 6, 6, 0, 0];

// How loud a note is, beside one that's struck with nothing highlighted.
const forward = 1.0 / 0.6;
const behind = 0.09 / 0.6;

// The audio clock's blocks and the limiter's delay put a note up to this far from the page's clock.
const slackMs = 12;

// A note is recognized by this much of its start.
const knockMs = 60;

// Says which of a check's cases has failed.
function about(what, body) {
  try {
    return body();
  } catch (error) {
    throw new Error(`${what}, ${error.message}`);
  }
}

function expectWithin(low, high, value, what) {
  if (low <= value && value <= high) return;
  throw new Error(`${what} is ${value}, and should be from ${low} to ${high}`);
}

function expectLoudness(expected, value, what) {
  expectWithin(0.95 * expected, 1.05 * expected, value, `the loudness of ${what}`);
}

const part = (wave, fromMs, toMs) => wave.subarray(fromMs * samplesPerMs, toMs * samplesPerMs);
const peak = wave => wave.reduce((most, sample) => Math.max(most, Math.abs(sample)), 0);
const crossings = wave => wave.slice(1).filter((next, i) => (next < 0) !== (wave[i] < 0)).length;
const slopeOf = wave => wave.map((_, i) => (wave[i + 1] ?? 0) - (wave[i - 1] ?? 0));

// How many times over `wave` holds `pattern`, from the sample `start` on.
function amountOf(pattern, wave, start = 0) {
  let shared = 0, whole = 0;
  for (let i = 0; i < pattern.length; i++) {
    shared += pattern[i] * wave[start + i];
    whole += pattern[i] * pattern[i];
  }
  return shared / whole;
}

function subtract(pattern, amount, wave, start) {
  for (let i = 0; i < pattern.length; i++) wave[start + i] -= amount * pattern[i];
}

// The sound of each bar alone, from its first sample, which the first check records.
const barSounds = [];

// Finds each of the notes in turn and takes it out of the wave, which must leave nothing else.
function findNotes(wave, notes) {
  const rest = wave.slice();
  const found = notes.map(({ ms, bar }) => {
    const knock = part(barSounds[bar], 0, knockMs);
    let start = 0, loudness = 0;
    for (let at = (ms - slackMs) * samplesPerMs; at <= (ms + slackMs) * samplesPerMs; at++) {
      const amount = amountOf(knock, rest, at);
      if (amount > loudness) [start, loudness] = [at, amount];
    }

    subtract(barSounds[bar], loudness, rest, start);

    // A note that starts between two samples leaves some of its slope behind.
    const slope = slopeOf(barSounds[bar]);
    subtract(slope, amountOf(part(slope, 0, knockMs), rest, start), rest, start);
    return { ms: start / samplesPerMs, bar, loudness };
  });

  expectWithin(0, peak(wave) / 20, peak(rest), "the sound that's left without the notes");
  return found;
}

async function strikeAlone(page, bar) {
  await page.click(`Bar ${bar + 1}`);
  await page.click("Pause");
}

await check("each bar sounds at once, at its pitch, and loud enough to hear", async () => {
  const wave = await record(9000, async page => {
    await page.click("Play");
    await page.click("Pause");
    for (const bar of barHz.keys()) {
      await page.wait(800);
      await strikeAlone(page, bar);
    }
  });

  for (const [bar, hz] of barHz.entries()) {
    const sound = part(wave, 800 * (bar + 1), 800 * (bar + 2));
    const start = sound.findIndex(sample => sample !== 0);
    barSounds.push(sound.subarray(start));
    expectWithin(0.3, 0.5, peak(sound), `the level of bar ${bar}`);
    expectWithin(0, slackMs, start / samplesPerMs, `the delay of bar ${bar}`);
    expectWithin(hz - 1, hz + 1, crossings(part(sound, 150, 650)), `the pitch of bar ${bar}`);
  }
});

await check("the note that wakes the sound is as loud as any other", async () => {
  const wave = await record(1000, async page => {
    await strikeAlone(page, 0);
    await page.wait(800);
  });

  expectLoudness(1, peak(wave) / peak(barSounds[0]), "her first note");
});

const choices = {
  "High phantom": pulse => waterhole[pulse] > 4,
  "Low phantom": pulse => waterhole[pulse] <= 4,
  "You": pulse => pulse % 2 === 1,
};

// The choice is made halfway through the tune, in a pause of 800 ms that lets the bars fall silent.
for (const [choice, isChosen] of Object.entries(choices)) {
  await check(`the parts interlock evenly, and "${choice}" changes loudness alone`, async () => {
    const wave = await record(5000, async page => {
      await page.setSpeed(500);
      await page.click("Play my part for me");
      await page.wait(1720);
      await page.click("Pause");
      await page.wait(800);
      await page.click(choice);
      await page.click("Play");
      await page.wait(1440);
    });

    const due = waterhole.map((bar, i) => ({ ms: 400 + 120 * i + (i < 12 ? 0 : 800), bar }));
    const found = findNotes(wave, due);
    for (const [i, note] of found.entries()) {
      expectLoudness(i < 12 ? 1 : isChosen(i) ? forward : behind, note.loudness, `note ${i}`);
      if (i % 12 > 0) expectWithin(119, 121, note.ms - found[i - 1].ms, `the gap before note ${i}`);
    }
  });
}

await check("a highlight reaches a note that's ringing, and one that's waiting", async () => {
  const wave = await record(2000, async page => {
    await page.click("Play");
    await page.wait(160);
    await page.click("Bar 3");
    await page.wait(160);
    await page.click("Partner");
  });

  // Her note began at 160 ms. The partner's was sent at 304 ms, to sound at 400 ms.
  const hers = wave.subarray(wave.findIndex(sample => sample !== 0));
  const herLoudness = (from, to) => amountOf(part(barSounds[2], from, to), part(hers, from, to));
  expectLoudness(1, herLoudness(0, 150), "her note before the highlight");
  expectLoudness(behind, herLoudness(215, 230), "her note after it");
  const [partners] = findNotes(part(wave, 380, 2000), [{ ms: 20, bar: 7 }]);
  expectLoudness(forward, partners.loudness, "the partner's note");
});

await check("a highlight reaches all of ten notes that are ringing", async () => {
  const tailOfRun = async choice => part(await record(2000, async page => {
    for (const bar of barHz.keys()) {
      await strikeAlone(page, bar);
      await page.wait(48);
    }

    if (choice) await page.click(choice);
  }), 580, 2000);

  const even = await tailOfRun();
  const rest = await tailOfRun("Partner");
  subtract(even, behind, rest, 0);
  expectWithin(0, 0.01, peak(rest) / peak(even), "the share that wasn't turned down");
});

await check("all ten bars at once, brought forward, don't clip", async () => {
  for (const ms of [0, 288]) {
    const wave = await record(2000, async page => {
      await page.click("You");
      await page.click("Play");
      await page.wait(ms);
      for (const bar of barHz.keys()) await page.click(`Bar ${bar + 1}`);
      await page.wait(100);
    });

    expectWithin(0.5, 1, peak(wave), `the level of a chord at ${ms} ms`);
  }
});

await check("notes that fall due while sound is refused don't pile up", async () => {
  const wave = await record(3000, async page => {
    page.allowSound(false);
    await page.click("Play");
    await page.wait(2000);
    await page.click("Pause");
    page.allowSound(true);
    await page.click("Play");
    await page.wait(800);
  });

  const [fourth] = findNotes(wave, [{ ms: 800, bar: 9 }]);
  expectLoudness(1, fourth.loudness, "the partner's fourth note");
});

// Her part is played for her, so that the whole tune comes, with a note every 120 ms from 400 ms.
async function playBothParts(page) {
  await page.setSpeed(500);
  await page.click("Play my part for me");
}

// Expects this many of the tune's notes and no other sound, beginning with the pulse `first`.
function expectEvenRun(wave, first, count, what) {
  const due = waterhole.slice(first, first + count).map((bar, i) => ({ ms: 400 + 120 * i, bar }));
  about(what, () => {
    const found = findNotes(wave, due);
    for (const [i, note] of found.entries()) {
      expectLoudness(1, note.loudness, `note ${i}`);
      if (i > 0) expectWithin(119, 121, note.ms - found[i - 1].ms, `the gap before note ${i}`);
    }
  });
}

await check("the notes are on time if she starts as soon as the page has opened", async () => {
  const wave = await record(2500, async page => {
    await page.wait(30);
    await playBothParts(page);
    await page.wait(1700);
  });

  expectEvenRun(wave, 0, 12, "after 30 ms");
});

await check("however far the clocks part in a silence, the next notes are on time", async () => {
  for (const ms of [-39, -20, 0, 10, 20, 39, 41, 500]) {
    const wave = await record(7000, async page => {
      await page.wait(Math.abs(ms));
      await playBothParts(page);
      await page.wait(1720);
      await page.click("Pause");
      await page.wait(1000);
      page.gainOnAudio(ms);
      await page.wait(1500);
      await page.click("Play");
      await page.wait(1440);
    });

    // The tune's second half follows its first by 1440 ms, and the pause.
    expectEvenRun(part(wave, 0, 3940), 0, 12, `${Math.abs(ms)} ms after opening`);
    expectEvenRun(part(wave, 3940, 7000), 12, 12, `after drifting by ${ms} ms in a pause`);
  }
});

await check("the rhythm is even if the page is held up now and then", async () => {
  let readings = 0;
  const wave = await record(4000, async page => {
    await playBothParts(page);
    page.holdUp(() => ++readings % 7 === 0 ? 6 : 0);
    await page.wait(3160);
  });

  expectEvenRun(wave, 0, 24, "with hiccups");
});

await check("the rhythm is even wherever the page is held up", async () => {
  for (let seed = 1; seed <= 6; seed++) {
    let state = seed;
    const random = () => (state = state * 48271 % 2147483647) / 2147483647;
    const wave = await record(4000, async page => {
      await playBothParts(page);
      page.holdUp(() => random() < seed / 6 ? 12 * random() / seed : 0);
      await page.wait(3160);
    });

    expectEvenRun(wave, 0, 24, `with seed ${seed}`);
  }
});

// Lets the sound back, and strikes the top bar to wake it.
async function wakeWithTopBar(page) {
  page.allowSound(true);
  await strikeAlone(page, 9);
  await page.wait(800);
}

await check("her taps while sound is refused don't pile up", async () => {
  const wave = await record(2000, async page => {
    page.allowSound(false);
    for (const bar of [0, 2, 4, 6]) {
      await strikeAlone(page, bar);
      await page.wait(400);
    }

    await wakeWithTopBar(page);
  });

  const [top] = findNotes(wave, [{ ms: 30, bar: 9 }]);
  expectLoudness(1, top.loudness, "the tap that was allowed");
});

const waysToPlay = {
  "a tap": page => page.click("Bar 1"),
  "a chord": async page => { for (const bar of [2, 4, 6]) await page.click(`Bar ${bar}`); },
  "the pad": page => page.click("Your next note"),
  "both parts": playBothParts,
};

await check("nothing that's played while sound is refused is heard long afterward", async () => {
  for (const [way, play] of Object.entries(waysToPlay)) {
    for (const soundedMs of [0, 800]) {
      for (const refusedMs of [250, 3000]) {
        const wave = await record(2000, async page => {
          await page.click("Play");
          await page.click("Pause");
          await page.wait(soundedMs);
          page.allowSound(false);
          await play(page);
          await page.wait(refusedMs);
          await page.click("Pause");
          await page.wait(100);
          await wakeWithTopBar(page);
        });

        const what = `${way}, refused for ${refusedMs} ms after ${soundedMs} ms`;
        const [top] = about(what, () => findNotes(wave, [{ ms: Math.max(soundedMs, 30), bar: 9 }]));
        expectLoudness(1, top.loudness, `the tap after ${what}`);
      }
    }
  }
});

await check("a tap is heard if sound is allowed as her finger lifts", async () => {
  const wave = await record(2000, async page => {
    page.allowSound(false);
    await strikeAlone(page, 0);
    await page.wait(150);
    page.allowSound(true);
    await page.click("Play");
    await page.click("Pause");
    await page.wait(800);
  });

  expectLoudness(1, findNotes(wave, [{ ms: 30, bar: 0 }])[0].loudness, "her first note");
});

await check("the page says so just while its sound is held back, and a tap wakes it", async () => {
  const wave = await record(3000, async page => {
    const expectNotice = async (isDue, afterMs, when) => {
      await page.wait(afterMs);
      if (page.shows("No sound yet") !== isDue) throw new Error(`the notice is wrong ${when}`);
    };

    page.allowSound(false);
    await page.click("Play");
    await expectNotice(false, 480, "before half a second");
    await expectNotice(true, 48, "after half a second");
    page.allowSound(true);
    await page.tapElsewhere();
    await expectNotice(false, 16, "after her tap");
    await expectNotice(false, 800, "while it sounds");
    page.allowSound(false);
    await expectNotice(true, 528, "when the sound is stopped again");
  });

  // The sound began at 528 ms, and the partner's second note was due at 1200 ms.
  const [second] = findNotes(wave, [{ ms: 672, bar: 1 }]);
  expectLoudness(1, second.loudness, "the partner's second note");
});

// Records the first eight notes, and lets them die away by 2400 ms. Every page has the same storage,
// so this returns the new take's name.
let takesMade = 0;
async function recordEightNotes(page) {
  await page.click("Record");
  await playBothParts(page);
  await page.wait(1200);
  await page.click("Pause");
  await page.wait(1200);
  return `Take ${++takesMade}`;
}

await check("a take is as even at double speed as when it was played", async () => {
  const wave = await record(5000, async page => {
    const name = await recordEightNotes(page);
    await page.click("Double speed");
    await page.click(name);
    await page.wait(1600);
  });

  expectEvenRun(part(wave, 0, 2400), 0, 8, "while recording");
  const due = waterhole.slice(0, 8).map((bar, i) => ({ ms: 300 + 60 * i, bar }));
  const found = findNotes(part(wave, 2400, 5000), due);
  for (const [i, note] of found.entries()) {
    expectLoudness(1, note.loudness, `note ${i}`);
    if (i > 0) expectWithin(59, 61, note.ms - found[i - 1].ms, `the gap before note ${i}`);
  }
});

await check("when she strikes a bar during a take, its waiting note never sounds", async () => {
  const wave = await record(5000, async page => {
    await page.click(await recordEightNotes(page));
    await page.wait(368);
    await strikeAlone(page, 4);
    await page.wait(800);
  });

  const found = findNotes(part(wave, 2400, 5000), [{ ms: 300, bar: 7 }, { ms: 368, bar: 4 }]);
  for (const [i, note] of found.entries()) expectLoudness(1, note.loudness, `note ${i}`);
});

// Records two of the partner's notes, with a tap on one bar after each of these waits, and lets
// them die away by 2800 ms. The gap is from 400 ms to 1200 ms.
async function recordOneGap(page, waits) {
  await page.click("Record");
  for (const ms of waits) {
    await page.wait(ms);
    await page.click("Bar 5");
  }

  await page.wait(1280 - waits.reduce((sum, ms) => sum + ms));
  await page.click("Pause");
  await page.wait(1520);
  return `Take ${++takesMade}`;
}

await check("with her timing evened out, a late note sounds midway", async () => {
  const wave = await record(5500, async page => {
    const name = await recordOneGap(page, [1040]);
    await page.click("Even out my timing");
    await page.click(name);
    await page.wait(1600);
  });

  const due = [{ ms: 300, bar: 7 }, { ms: 700, bar: 4 }, { ms: 1100, bar: 1 }];
  const found = findNotes(part(wave, 2800, 5500), due);
  for (const [i, note] of found.entries()) {
    expectLoudness(1, note.loudness, `note ${i}`);
    if (i > 0) expectWithin(399, 401, note.ms - found[i - 1].ms, `the gap before note ${i}`);
  }
});

await check("ten taps on one bar, evened into one moment, don't clip", async () => {
  const wave = await record(5500, async page => {
    const name = await recordOneGap(page, [480, ...Array(9).fill(64)]);
    await page.click("You");
    await page.click("Even out my timing");
    await page.click(name);
    await page.wait(1600);
  });

  expectWithin(0.5, 1, peak(part(wave, 2800, 5500)), "the level of the ten");
});

await report();
