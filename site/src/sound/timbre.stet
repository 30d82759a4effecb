// The sound of a wooden bar, worked out sample by sample. Both players get the very same sound,
// since an ear that could tell them apart would follow the players and miss the phantoms.
import math { tau }
import ../rules/notes { Bar }

pub const sample_rate = 44_100
pub const ring_ms = 700

const lowest_hz = 220.0
const attack_seconds = 0.0015

// One of the ways that a bar vibrates, at a multiple of its pitch.
data Mode { multiple: F64, strength: F64, decay_seconds: F64 }

// A plain log's overtones aren't harmonic, and they die at once, which is heard as the knock.
const modes = [
  Mode { multiple: 1.0, strength: 0.5, decay_seconds: 0.15 },
  Mode { multiple: 2.756, strength: 0.22, decay_seconds: 0.04 },
  Mode { multiple: 5.404, strength: 0.15, decay_seconds: 0.014 },
  Mode { multiple: 8.933, strength: 0.1, decay_seconds: 0.006 },
]

// An octave has five equal steps, which is close to how an amadinda is tuned.
fn frequency(bar: Bar) -> F64 { lowest_hz * (F64(bar) / 5.0).exp2() }

pub fn samples(bar: Bar) -> List<F32> {
  count = sample_rate * ring_ms / 1000
  hz = frequency(bar)
  List.filled_by(count, i => {
    seconds = F64(i) / F64(sample_rate)

    // It rises from silence and fades all the way back, so that neither end clicks.
    envelope = min(1.0, seconds / attack_seconds) * (1.0 - F64(i) / F64(count))
    F32(envelope * vibration(hz, seconds))
  })
}

fn vibration(hz: F64, seconds: F64) -> F64 {
  var total = 0.0
  for mode in modes {
    fade = (-seconds / mode.decay_seconds).exp()
    total += mode.strength * fade * (tau * hz * mode.multiple * seconds).sin()
  }

  total
}
