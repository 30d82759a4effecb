// Plays the built page in a frame and records it. Chromium's own Web Audio makes the samples, but
// offline and by a clock that's moved from here, so a slow machine records the same sound.

export const samplesPerMs = 48;

const frameMs = 16;

// The most that a busy page's own code is held up in one frame.
const longestHiccupMs = 6;

// A sound card takes samples a block at a time, so the audio clock moves in jumps.
const blockSamples = 512;

// Stands in for an AudioContext. Like a phone's, it stands still until the page resumes it.
function makeTape(page, lengthMs) {
  return new (class extends page.OfflineAudioContext {
    #isAllowed = true;
    #isRunning = false;
    #ms = 0;
    #rendering = null;

    get state() { return this.#isRunning ? "running" : "suspended"; }

    async resume() { this.#isRunning ||= this.#isAllowed; }

    allow(isAllowed) {
      this.#isAllowed = isAllowed;
      this.#isRunning &&= isAllowed;
    }

    async roll(ms) {
      if (!this.#isRunning) return;
      const blocks = time => Math.floor(time * samplesPerMs / blockSamples);
      this.#ms += ms;
      if (blocks(this.#ms) === blocks(this.#ms - ms)) return;

      const stopped = super.suspend(blocks(this.#ms) * blockSamples / this.sampleRate);
      if (this.#rendering) await super.resume();
      else this.#rendering = this.startRendering();
      await stopped;
    }

    async finish() {
      if (!this.#rendering) return new Float32Array(this.length);
      await super.resume();
      return (await this.#rendering).getChannelData(0);
    }
  })(1, lengthMs * samplesPerMs, 1000 * samplesPerMs);
}

function nextTurn() {
  const { port1, port2 } = new MessageChannel();
  port2.postMessage(null);
  return new Promise(resolve => { port1.onmessage = resolve; });
}

// Opens the page afresh, lets `play` use it, and returns the samples since its audio began.
export async function record(lengthMs, play, address = "/") {
  const frame = document.body.appendChild(document.createElement("iframe"));
  frame.src = address;
  while (!frame.contentDocument?.querySelector("main")) {
    await new Promise(resolve => setTimeout(resolve, 10));
  }

  const page = frame.contentWindow;
  const main = page.document.querySelector("main");
  const tape = makeTape(page, lengthMs);
  const waiting = new Map();
  let now = 0.001;
  let requests = 0;
  let heldUpMs = 0;
  let nextHiccupMs = () => 0;
  page.AudioContext = function () { return tape; };
  page.performance.now = () => {
    heldUpMs = Math.min(heldUpMs + nextHiccupMs(), longestHiccupMs);
    return now + heldUpMs;
  };
  page.setTimeout = (callback, ms = 0) => {
    waiting.set(++requests, { callback, at: now + ms });
    return requests;
  };
  page.requestAnimationFrame = callback => page.setTimeout(callback);
  page.clearTimeout = page.cancelAnimationFrame = id => waiting.delete(id);

  await play({
    // Refusing it also stops sound that's running, as a phone call would.
    allowSound(isAllowed) { tape.allow(isAllowed); },

    async click(label) {
      [...main.querySelectorAll("button")]
        .find(button => (button.ariaLabel ?? button.textContent) === label)
        .click();
      await nextTurn();
    },

    // Lifts a finger from a part of the page that isn't a control.
    async tapElsewhere() {
      main.dispatchEvent(new page.PointerEvent("pointerup", { bubbles: true }));
      await nextTurn();
    },

    // The key's release is never reported.
    async holdKey(key, code) {
      main.dispatchEvent(new page.KeyboardEvent("keydown", { key, code, bubbles: true }));
      await nextTurn();
    },

    async loseFocus() {
      page.dispatchEvent(new page.FocusEvent("blur"));
      await nextTurn();
    },

    refuseToCopy() {
      const refusal = new page.DOMException("Write permission denied.", "NotAllowedError");
      page.navigator.clipboard.writeText = () => page.Promise.reject(refusal);
    },

    shows(words) { return main.textContent.includes(words); },

    texts(selector) { return [...main.querySelectorAll(selector)].map(it => it.textContent); },

    async setSpeed(speed) {
      const slider = main.querySelector("[aria-label=Speed]");
      slider.value = speed;
      slider.dispatchEvent(new page.Event("input", { bubbles: true }));
      await nextTurn();
    },

    // Puts the page's clock ahead of the audio clock, as when two clocks drift apart.
    gainOnAudio(ms) { now += ms; },

    // Each time that the page reads its clock, it has been held up for as long as `hiccupMs` says.
    holdUp(hiccupMs) { nextHiccupMs = hiccupMs; },

    async wait(ms) {
      for (let left = ms; left > 0; left -= frameMs) {
        const step = Math.min(left, frameMs);
        now += step;
        heldUpMs = Math.max(0, heldUpMs - step);
        await tape.roll(step);
        for (const [id, { callback, at }] of [...waiting]) {
          if (at <= now && waiting.delete(id)) callback(now);
        }

        await nextTurn();
      }
    },
  });

  const samples = Float32Array.from(await tape.finish());
  frame.remove();
  return samples;
}

const results = [];

// Later checks may rely on what the first one records, so they're left out if it fails.
export async function check(title, body) {
  if (results[0]?.failure) return;
  results.push({ title, failure: await body().then(() => null, error => String(error)) });
}

export const report = () => fetch("report", { method: "POST", body: JSON.stringify(results) });
