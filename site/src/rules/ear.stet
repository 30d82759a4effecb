// A rough model of how an ear sorts notes into streams. It can follow a wide leap when notes come
// slowly, but the faster they come, the more it prefers to join those that are close in pitch.
import ./notes { Note }

// A stripe is over once it has been silent for longer than this.
pub const patience_ms = 1600

// Notes that come this slowly are simply followed in turn, even by an ear that had split them.
const unhurried_ms = 380

// A step of this many bars can be followed at any speed. Each further bar needs more time.
const easy_step = 2
const easy_step_ms = 100
const ms_per_further_bar = 30

// A leap of one bar separates two notes as much as this much silence does.
const leap_weight_ms = 70

// The pace is averaged over this many notes, so that one hurried note doesn't split a stripe.
const pace_notes = 4

// The stripe that `note` most likely continues, or none if it sounds like the start of another.
pub fn likely_stripe(earlier: [Note], note: Note) -> Int? {
  // A note never joins a stripe that doesn't exist, or that's over.
  claim if result is some(stripe) {
    any other in earlier { other.stripe == stripe and note.at - other.at <= patience_ms }
  }

  pace = pace_ms(earlier, note)
  ends = loose_ends(earlier, note.at)
  if pace >= unhurried_ms { return ends.first()?.stripe }

  within_reach = ends.filter(end => leap(end, note) <= widest_leap(pace))
  within_reach.min_by(end => distance(end, note))?.stripe
}

// The latest note of each stripe that isn't over, newest first.
fn loose_ends(earlier: [Note], now: Int) -> List<Note> {
  var ends = List<Note>()
  for note in reverse earlier {
    if now - note.at > patience_ms { break }
    if not ends.any(end => end.stripe == note.stripe) { ends.push(note) }
  }

  ends
}

fn pace_ms(earlier: [Note], note: Note) -> Int {
  gaps = min(earlier.size, pace_notes)
  if gaps == 0 { return patience_ms }
  (note.at - earlier[earlier.size - gaps].at) / gaps
}

fn widest_leap(pace: Int) -> Int { easy_step + max(0, pace - easy_step_ms) / ms_per_further_bar }

fn leap(from: Note, to: Note) -> Int { (to.bar - from.bar).abs() }

fn distance(from: Note, to: Note) -> Int {
  to.at - from.at + leap_weight_ms * leap(from, to) * leap(from, to)
}
