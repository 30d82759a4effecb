// The take that she's listening to, and how she wants takes to be played.
import ../rules/notes { Note }
import ../rules/playback { Pace, Playback }
import ../rules/weave { Weave }
import ../shelf { ListedTake }
import ../sound/speaker { Speaker }
import ../spotlight
import ./clock

pub data Listening { listed_take: ListedTake, playback: Playback }

// This changes in every frame, so the views ask the live values below.
pub var listening: Listening? = none
pub var pace = Pace.as_played
pub var is_evened = false

pub live is_listening = @listening is not none
pub live chosen = @listening?.listed_take
pub live length_ms = @listening?.playback.length_ms() else 0
pub live is_over = @listening?.playback.is_over() == true

// These two take effect when a take is next opened.
pub fn set_pace(wanted: Pace) { @pace = wanted }

pub fn toggle_evening() { @is_evened = not @is_evened }

// `earlier` is what was on the hide before.
pub fn open(listed_take: ListedTake, earlier: Weave) {
  @listening = Listening {
    listed_take,
    playback: Playback(listed_take.music, @pace, earlier, is_evened: @is_evened),
  }
}

// Returns what the take had on the hide, or none if no take was open. Its notes that are waiting
// are withdrawn, so that they don't sound over what comes next.
pub fn close() -> Weave? {
  left = (try @listening.take()).playback
  for note in left.woven.notes {
    if note.at > left.now { Speaker.withdraw(note.id) }
  }

  left.woven
}

pub fn come_to_rest() {
  if edit @listening is some(current) { clock.skip(current.playback.come_to_rest()) }
}

pub fn catch_up() {
  // The speaker gets the notes that the take hands out, and no others, timed as the take times
  // them.
  claim perform.calls.size == Playback.advance.calls.size <= 1
  claim before perform(given, start) {
    last Playback.advance returned handed_out
      and given == handed_out
      and @listening is some(moved)
      and start + moved.playback.now == clock.updated_at
  }

  elapsed = clock.tick()
  (due, now) = if edit @listening is some(current) {
    (current.playback.advance(elapsed), current.playback.now)
  } else {
    return
  }

  perform(due, clock.updated_at - now)
}

// `start` is what the speaker's clock reads at the take's first note, had there been no pause.
fn perform(due: [Note], start: Int) {
  // Whatever is highlighted, each note is struck once, in order, on its own bar and at its own
  // time.
  claim Speaker.strike.calls.size == due.size
  claim before Speaker.strike(id, bar, at, _) {
    due.get(Speaker.strike.calls.size) is some(note)
      and id == note.id
      and bar == note.bar
      and at == start + note.at
  }

  for note in due { spotlight.strike(note, start + note.at) }
}
