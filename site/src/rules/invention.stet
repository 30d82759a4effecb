// Invents tunes backward: it writes a high melody and a low one, and then deals their notes out to
// the two players in turn.
import random { Rng }
import ./audition
import ./notes { Bar }
import ./tunes { Tune }

// Each melody keeps to three neighboring bars.
const span = 3
const high_floor = 6
const attempts = 50

pub fn invent(seed: Int) -> Tune? {
  var rng = random.new(seed)
  for _ in 0..attempts {
    if Tune.from_bars(draft(edit rng)) is some(tune) and has_two_phantoms(tune) { return tune }
  }

  none
}

// Each must be shared fairly evenly, or it would sound like one player's part.
fn has_two_phantoms(tune: Tune) -> Bool {
  found = audition.stripes_of(tune)
  found.size == 2 and found.all(stripe => {
    smaller_share = min(stripe.notes_by(:partner), stripe.notes_by(:you))
    stripe.kind == :phantom and 3 * smaller_share >= stripe.notes.size
  })
}

// Both halves of the tune have the same rhythm, which makes the melodies easier to catch.
fn draft(edit rng: Rng) -> List<Bar> {
  half = rhythm(edit rng)
  floor = high_floor + rng.below(2)
  var bars = List<Bar>(), low = rng.below(span), high = rng.below(span)
  for is_high in half + half {
    if is_high { high = wander(high, edit rng) } else { low = wander(low, edit rng) }
    bars.push(if is_high { floor + high } else { low })
  }

  bars
}

// Whether each pulse of half a tune is high. The melodies take turns of one or two notes.
fn rhythm(edit rng: Rng) -> List<Bool> {
  var pulses = List<Bool>(), is_high = rng.chance(0.5)
  while pulses.size < tunes.pulses / 2 {
    pulses.grow_by(1 + rng.below(2), is_high)
    is_high = not is_high
  }

  pulses.truncate(tunes.pulses / 2)
  pulses
}

// A melody sometimes repeats a note, and otherwise moves by one bar.
fn wander(step: Int, edit rng: Rng) -> Int {
  if rng.chance(0.3) { return step }
  goes_up = step == 0 or (step < span - 1 and rng.chance(0.5))
  if goes_up { step + 1 } else { step - 1 }
}
