// Plays a tune through silently, to see which stripes it would make.
import ./duet { Duet }
import ./stripes { Stripe }
import ./tunes { Tune }

// This is more than one round of the tune, and too short for any note to be forgotten.
pub const length_ms = duet.memory_ms
pub const speed = 480

pub fn stripes_of(tune: Tune) -> List<Stripe> {
  var trial = Duet(speed: speed, is_speeding_up: false)
  while trial.now < length_ms { trial.advance(duet.lookahead_ms, tune, :part) }

  stripes.gather(trial.woven)
}
