// How loud each note is. A highlight changes this, and has no say in which notes come or when.
import ./notes { Note, Player }

pub type Highlight = nothing | stripe(Int) | player(Player)

pub table Loudness | gain: F64 {
  behind           | 0.09
  even             | 0.6
  forward          | 1.0
}

// A note that's put behind can still be heard.
claim every loudness: Loudness { loudness.gain > 0.0 }
claim Loudness.behind.gain < Loudness.even.gain < Loudness.forward.gain

pub data Sound { note: Note, loudness: Loudness }

pub fn balance(played: [Note], highlight: Highlight) -> List<Sound> {
  // Highlighting never adds, drops or moves a note.
  claim result.map(sound => sound.note) == played

  // Each note of the highlighted stripe is louder than every note outside it.
  claim if highlight is :stripe(id) {
    every inside in result {
      every outside in result {
        if inside.note.stripe == id and outside.note.stripe != id {
          inside.loudness.gain > outside.loudness.gain
        }
      }
    }
  }

  // So is each note of a highlighted player.
  claim if highlight is :player(player) {
    every sound in result {
      (sound.loudness == :forward) == (sound.note.player == player)
    }
  }

  // With nothing highlighted, no note stands out.
  claim if highlight == :nothing {
    every sound in result { sound.loudness == :even }
  }

  // A note rings on at the loudness that it would be struck with.
  claim every sound in result { sound.loudness == loudness_of(sound.note, highlight) }

  played.map(note => Sound { note, loudness: loudness_of(note, highlight) })
}

pub fn loudness_of(note: Note, highlight: Highlight) -> Loudness {
  match highlight {
    :nothing => :even
    :stripe(id) if note.stripe == id => :forward
    :player(player) if note.player == player => :forward
    else => :behind
  }
}
