// How a take would sound if the two players had taken turns evenly.
import ./notes { Strike }
import ./takes { is_in_time_order }

// Moves each note of hers that's in a gap to the middle of it. Played order says which gap that is.
pub fn even_out(played: [Strike]) -> List<Strike> {
  proved require is_in_time_order(played)

  var evened: List<Strike> = played, opening: Int? = none
  for closing, strike in played {
    if strike.player == :you { continue }
    if opening is some(opened) {
      for hers in opened + 1..closing { evened[hers].at = (played[opened].at + strike.at) / 2 }
    }

    opening = closing
  }

  evened
}
