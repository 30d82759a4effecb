// Helpers that let a test hear what the page plays.
import ../rules/notes { Bar }
import ../sound/speaker { Speaker }

// These aren't taken from rules/mix, so that a slip there fails a test.
pub const behind_gain = 0.09
pub const even_gain = 0.6
pub const forward_gain = 1.0

pub data FakeSpeaker {}

pub FakeSpeaker is Speaker {
  fn switch_on(self) -> Bool { true }
  fn is_held_back(self) -> Bool { false }
  fn strike(self, _id: Int, _bar: Bar, _at: Int, _gain: F64) {}
  fn set_gain(self, _id: Int, _gain: F64) {}
  fn withdraw(self, _id: Int) {}
}

// For each note, how many milliseconds after the first it sounded, and its bar.
pub fn heard() -> List<(Int, Int)> { heard_after(0) }

// The same, without this many of the first notes.
pub fn heard_after(count: Int) -> List<(Int, Int)> {
  calls = Speaker.strike.calls[count..]
  calls.map(call => (call.args.at - calls[0].args.at, Int(call.args.bar)))
}

// The bar of each of the latest notes, with the last gain that the speaker was given for it.
pub fn latest_gains(count: Int) -> List<(Int, F64)> {
  calls = Speaker.strike.calls
  changes = Speaker.set_gain.calls
  calls[calls.size - count..].map(call => {
    change = changes.last_where(other => other.args.id == call.args.id)
    (Int(call.args.bar), change?.args.gain else call.args.gain)
  })
}

// Of this many of the latest notes, those on the chosen bars are forward, and the rest are behind.
pub fn has_forward(count: Int, is_chosen: fn(Int) -> Bool) -> Bool {
  latest_gains(count)
    .all(((bar, gain)) => gain == (if is_chosen(bar) { forward_gain } else { behind_gain }))
}
