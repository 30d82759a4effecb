// A take is the notes that sounded while she was recording.
import json { Json }
import ./notes { Strike }

// The claims write these numbers out, so that a slip in one fails a proof.
pub const most_notes = 1000
pub const longest_ms = 60_000

pub spec fn is_in_time_order(strikes: [Strike]) -> Bool {
  every later in 0..strikes.size {
    every earlier in 0..later { strikes[earlier].at <= strikes[later].at }
  }
}

// Its times count from its first note. Nothing can change one once it's made.
pub type Take { pub readonly strikes: List<Strike> } where is_playable(strikes)
pub Take is Json

fn is_playable(strikes: [Strike]) -> Bool {
  claim result
    == (1 <= strikes.size <= 1000
      and strikes[0].at == 0
      and is_in_time_order(strikes)
      and every strike in strikes { 0 <= strike.at <= 60_000 })

  if not 1 <= strikes.size <= most_notes or strikes[0].at != 0 { return false }
  for i in 1..strikes.size {
    if not strikes[i - 1].at <= strikes[i].at <= longest_ms { return false }
  }

  true
}

pub fn Take.from_strikes(strikes: [Strike]) -> Take? {
  claim if result is some(made) { made.strikes == strikes } else { not is_playable(strikes) }

  if is_playable(strikes) { Take { strikes } } else { none }
}

// From its first note to its last.
pub fn Take.length_ms(self) -> Int { @strikes[@strikes.size - 1].at }
