// What she has brought forward. The duet never hears of it, so it can't affect which notes come.
import ./rules/mix { Highlight, Sound }
import ./session
import ./sound/speaker { Speaker }
import ./sound/timbre

var chosen = Highlight.nothing

// A stripe that has ended lets go of the highlight, or every note would be left in the background.
pub live highlight: Highlight = match @chosen {
  :stripe(id) if not session.sounding.any(stripe => stripe.id == id) => :nothing
  else => @chosen
}

// Choosing the same thing again lets it go.
pub fn toggle(choice: Highlight) {
  @chosen = if @highlight == choice { :nothing } else { choice }
}

live ringing = session.duet.woven.notes.filter(note => session.duet.now - note.at < timbre.ring_ms)
live sounds = mix.balance(@ringing, @highlight)

// A note that the speaker already has can still be highlighted, or be sorted into another stripe.
task follow_highlight {
  restart on @sounds

  rebalance(@sounds)
}

fn rebalance(balanced: [Sound]) {
  claim Speaker.strike never called

  for sound in balanced { Speaker.set_gain(sound.note.id, sound.loudness.gain) }
}
