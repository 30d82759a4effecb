// How a take would sound if the two players had taken turns evenly.
import ./notes { Strike }
import ./takes { is_in_time_order }

// The note at `place` is hers, and the partner has one before it and one after it.
pub spec fn is_in_a_gap(strikes: [Strike], place: Int) -> Bool {
  strikes[place].player == :you
    and (any earlier in 0..place { strikes[earlier].player == :partner })
    and any later in place + 1..strikes.size { strikes[later].player == :partner }
}

// Whatever lies between one of the partner's notes and the next is midway, to half a millisecond.
pub spec fn is_even(strikes: [Strike]) -> Bool {
  every closing in 0..strikes.size {
    every opening in 0..closing {
      if strikes[opening].player == :partner
          and strikes[closing].player == :partner
          and every between in opening + 1..closing { strikes[between].player == :you } {
        every hers in opening + 1..closing {
          -1
            <= (strikes[hers].at - strikes[opening].at) - (strikes[closing].at - strikes[hers].at)
            <= 1
        }
      }
    }
  }
}

// Moves each note of hers that's in a gap to the middle of it. Played order says which gap that is.
pub fn even_out(played: [Strike]) -> List<Strike> {
  proved require is_in_time_order(played)
  claim is_even(result)
  claim every i, strike in played {
    if not is_in_a_gap(played, i) { result[i] == strike }
  }

  // No note is lost or added, passes another, or changes its bar or player.
  claim result.size == played.size and is_in_time_order(result)
  claim every i, strike in played {
    result[i].bar == strike.bar and result[i].player == strike.player
  }

  var evened: List<Strike> = played, opening: Int? = none
  for closing, strike in played {
    // The notes before the partner's latest are done, and the rest are untouched.
    invariant if opening is some(opened) {
      0 <= opened < closing and played[opened].player == :partner
    }

    invariant every i in (opening else -1) + 1..closing { played[i].player == :you }
    invariant every i, note in played {
      if i >= (opening else 0) or not is_in_a_gap(played, i) { evened[i] == note }
    }

    invariant is_even(evened[..(opening else -1) + 1]) and is_in_time_order(evened)

    if strike.player == :you { continue }
    if opening is some(opened) {
      middle = (played[opened].at + strike.at) / 2
      for hers in opened + 1..closing { evened[hers].at = middle }
    }

    opening = closing
  }

  evened
}
