// The geometry of the hide. Time runs to the right, and pitch runs upward.
import math { pi }
import ../rules/notes { Bar, Note }

pub const width = 960.0
pub const height = 400.0

// Where a note is at the moment that it sounds.
pub const now_x = 810.0

const units_per_ms = 0.24
const bar_spacing = 33.0
const lowest_bar_y = 349.0

const stripe_thickness = 54.0

// A stripe comes to a point this far beyond each of its end notes.
const tip_length = 56.0
const slice_width = 5.0

pub fn x_of(time: Int) -> F64 { F64(time) * units_per_ms }

pub fn y_of(bar: Bar) -> F64 { lowest_bar_y - bar_spacing * F64(bar) }

// A vertical cut through a stripe, which reaches `spread` above and below its middle.
data Slice { x: F64, y: F64, spread: F64 }

// An SVG path around a stripe that swells at each note and narrows in the silences.
pub fn outline(members: [Note]) -> Text { path_around(slices_along(members)) }

// A plains zebra has brown shadow stripes between its black ones. This is an SVG path for one that
// follows a stripe at a distance, and breaks into pointed pieces. It has no notes in it.
pub fn shadow(members: [Note], offset: F64) -> Text {
  slimming = stripe_thickness / 2.0 / offset.abs()
  path_around(slices_along(members).map(slice => {
    swell = 0.5 + 0.5 * (slice.x / 47.0 + offset).sin() + 0.2 * (slice.x / 113.0 - offset).sin()
    Slice {
      x: slice.x,
      y: slice.y + offset,
      spread: slimming * slice.spread * max(0.0, 1.6 * swell).tanh(),
    }
  }))
}

fn path_around(slices: [Slice]) -> Text {
  top = slices.map(slice => point(slice.x, slice.y - slice.spread))
  bottom = slices.reversed().map(slice => point(slice.x, slice.y + slice.spread))
  "M{(top + bottom).join(" ")}Z"
}

fn slices_along(members: [Note]) -> List<Slice> {
  spread = stripe_thickness / 2.0
  at_notes = members.map(note => Slice { x: x_of(note.at), y: y_of(note.bar), spread })
  first = at_notes.first() else return []
  last = at_notes.last() else return []
  var slices = tip(first, -tip_length).reversed() + [first]
  for i in 1..at_notes.size { slices += bridge(at_notes[i - 1], at_notes[i]) }

  slices + tip(last, tip_length)
}

fn tip(base: Slice, length: F64) -> List<Slice> {
  fractions(length).map(part => {
    Slice { x: base.x + length * part, y: base.y, spread: base.spread * (1.0 - part * part) }
  })
}

fn bridge(from: Slice, to: Slice) -> List<Slice> {
  length = to.x - from.x
  pinch = ((length - 30.0) / 260.0).clamp(0.0, 0.5)
  fractions(length).map(part => Slice {
    x: from.x + length * part,
    y: from.y + (to.y - from.y) * (1.0 - (pi * part).cos()) / 2.0,
    spread: from.spread * (1.0 - pinch * (pi * part).sin().powi(2)),
  })
}

// How far along each slice is, from just past 0 up to 1.
fn fractions(length: F64) -> List<F64> {
  count = (length.abs() / slice_width).ceil().to_int_clamped(1, 100)
  List.filled_by(count, i => F64(i + 1) / F64(count))
}

pub fn point(x: F64, y: F64) -> Text { "{x.round_to(1)},{y.round_to(1)}" }
