// What she has brought forward. The duet never hears of it, so it can't affect which notes come.
import ./rules/mix { Highlight, Sound }
import ./rules/notes { Note }
import ./rules/pick { Pick }
import ./session
import ./sound/speaker { Speaker }
import ./sound/timbre

var chosen = Pick.nothing

pub live highlight = @chosen.highlight(session.sounding)

task follow_melody {
  restart on @highlight

  @chosen.follow(@highlight)
}

pub fn toggle(choice: Highlight) {
  claim never uses Speaker

  @chosen.toggle(choice, session.sounding)
}

// This is all that the session may use here (see package.stet), and it gives nothing back.
pub fn strike(note: Note, at: Int) {
  claim Speaker.strike.calls.size == 1
  claim before Speaker.strike(id, bar, time, gain) {
    id == note.id
      and bar == note.bar
      and time == at
      and last mix.loudness_of(note, chosen_now) returned loudness
      and chosen_now == old @highlight
      and gain == loudness.gain
  }

  Speaker.strike(note.id, note.bar, at, mix.loudness_of(note, @highlight).gain)
}

live ringing = session.woven.notes.filter(note => session.now - note.at < timbre.ring_ms)
live sounds = mix.balance(@ringing, @highlight)

// A note that the speaker already has can still be highlighted, or be sorted into another stripe.
task follow_highlight {
  restart on @sounds

  rebalance(@sounds)
}

fn rebalance(balanced: [Sound]) {
  claim Speaker.strike never called

  // Each note is set to its own loudness, and none is left out.
  claim Speaker.set_gain.calls.size == balanced.size
  claim before Speaker.set_gain(id, gain) {
    balanced.get(Speaker.set_gain.calls.size) is some(sound)
      and id == sound.note.id
      and gain == sound.loudness.gain
  }

  for sound in balanced { Speaker.set_gain(sound.note.id, sound.loudness.gain) }
}
