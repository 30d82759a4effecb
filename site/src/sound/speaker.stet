// Plays notes through the browser. It's a port so that a test can listen to what the page plays.
import browser
import ../rules/notes { Bar }
import ./timbre

pub port Speaker {
  // A browser only allows this after a click or a key press. It's false if there can be no sound.
  switch_on() -> Bool

  // Whether it has been switched on, but the browser isn't letting it sound.
  is_held_back() -> Bool

  // Plays a note when `clock_ms` reaches `at`, or at once if that has come.
  strike(id: Int, bar: Bar, at: Int, gain: F64)

  // Changes the loudness of a note that's ringing or waiting to sound.
  set_gain(id: Int, gain: F64)

  // Keeps a note from sounding, unless it has begun.
  withdraw(id: Int)
}

const master_gain = 0.7
const gain_glide_seconds = 0.01
const limiter_opening_seconds = 0.03
const most_drift_seconds = 0.04

// While the partner plays, timed notes are never this far apart.
const silence_ms = 1500

// A tap waits this long for the sound to start, which on a phone is when her finger lifts.
const longest_wait = 200ms

// A note has died away by this long after its time, even if it had to wait for the sound to start.
const voice_life_ms = 2 * timbre.ring_ms

data Voice { id: Int, at: Int, source: AudioBufferSourceNode, volume: GainNode }

type Rig {
  context: AudioContext,
  output: GainNode,
  // When the limiter is ready for the first note, by the audio clock.
  open_at: F64,
  // Each is made when its bar is first struck, since making them all would delay her first note.
  recordings: Map<Int, AudioBuffer> = Map(),
  voices: List<Voice> = [],
  // How far the audio clock is ahead of the page's, in seconds, and when they were last compared.
  clock_offset: F64 = 0.0,
  compared_at: Int? = none,
}

var rig: Rig? = none
var opened_at = Clock.monotonic()

pub fn clock_ms() -> Int { (Clock.monotonic() - @opened_at).ms() }

pub data WebSpeaker {}

pub WebSpeaker is Speaker {
  fn switch_on(self) -> Bool { start_rig() }

  fn is_held_back(self) -> Bool {
    speaker.rig is some(ready) and ready.context.state != :running
  }

  fn strike(self, id: Int, bar: Bar, at: Int, gain: F64) {
    if edit speaker.rig is some(ready) { ready.strike(id, bar, at, gain) }
  }

  fn set_gain(self, id: Int, gain: F64) {
    ready = speaker.rig else return
    voice = ready.voices.last_where(other => other.id == id) else return
    voice.volume.gain.set_target_at_time(gain, ready.context.current_time, gain_glide_seconds)
  }

  fn withdraw(self, id: Int) {
    ready = speaker.rig else return
    voice = ready.voices.last_where(other => other.id == id) else return
    if voice.at > clock_ms() { voice.source.stop() }
  }
}

fn start_rig() -> Bool {
  if @rig is none and window.supports("AudioContext") { @rig = Rig() }
  ready = @rig else return false
  if ready.context.state != :running { resume(ready.context) }
  true
}

// If the browser refuses, this is tried again at her next press.
action resume(context: AudioContext) {
  overlap if running

  await context.resume() catch _ {}
}

fn Rig.new() -> Rig {
  context = AudioContext(latency_hint: :interactive)
  output = GainNode(context, gain: master_gain)

  // This only acts if she strikes a handful of bars at once.
  limiter = DynamicsCompressorNode(context, threshold: -3, knee: 0, ratio: 20, attack: 0.001)
  output.connect(limiter)
  limiter.connect(context.destination)

  // A new limiter starts out clamped down, and would muffle her first note as it slowly let go.
  open_at = context.current_time + limiter_opening_seconds
  limiter.release.value = 0.0
  limiter.release.set_value_at_time(limiter.release.default_value, open_at)
  Rig { context, output, open_at }
}

fn recording(bar: Bar) -> AudioBuffer {
  wave = timbre.samples(bar)
  buffer = AudioBuffer(length: wave.size, sample_rate: timbre.sample_rate)
  buffer.copy_to_channel(wave, 0)
  buffer
}

fn Rig.strike(edit self, id: Int, bar: Bar, at: Int, gain: F64) {
  if not @recordings.has(bar) { @recordings[bar] = recording(bar) }
  is_timed = at > clock_ms()

  // While the audio is stopped, notes would pile up and then all sound together.
  is_stopped = @context.state != :running
  if is_timed and is_stopped { return }

  source = AudioBufferSourceNode(@context, buffer: @recordings.get(bar))
  volume = GainNode(@context, gain: gain)
  source.connect(volume)
  volume.connect(@output)
  source.start(if is_timed { @audio_time(at) } else { @open_at })
  if is_stopped { drop_unless_started(source, @context) }
  @voices.retain(voice => at - voice.at < voice_life_ms)
  @voices.push(Voice { id, at, source, volume })
}

action drop_unless_started(source: AudioBufferSourceNode, context: AudioContext) {
  overlap if running

  await sleep(longest_wait)
  if context.state != :running { source.stop() }
}

// What the audio clock will read when the page's reaches `at`. The audio clock moves in jumps,
// which would make the rhythm uneven. So this follows the page's clock, and only leans toward the
// audio clock, unless the two are far apart or there's no rhythm to disturb.
fn Rig.audio_time(edit self, at: Int) -> F64 {
  now = clock_ms()
  drift = @context.current_time - F64(now) / 1000.0 - @clock_offset
  is_in_rhythm = @compared_at is some(then) and now - then < silence_ms
  is_leaning = is_in_rhythm and drift.abs() <= most_drift_seconds
  @clock_offset += if is_leaning { drift / 20.0 } else { drift }
  @compared_at = now
  max(0.0, F64(at) / 1000.0 + @clock_offset)
}
