// The duet as it's being played. Each of its notes goes to the speaker, the recorder and the
// scribe.
import ../library
import ../recorder
import ../rules/duet as duets { Duet, Hold, Speed }
import ../rules/notes { Note, Strike }
import ../rules/weave { Weave }
import ../sound/speaker { Speaker }
import ../spotlight
import ./clock
import ./fingers
import ./scribe

const demonstration_speed = 190

pub var duet = Duet()
pub var is_hands_free = false

// Once she has chosen a speed, it stays there.
pub fn set_speed(speed: Speed) {
  @duet.speed = speed
  @duet.is_speeding_up = false
}

pub fn toggle_speeding_up() { @duet.is_speeding_up = not @duet.is_speeding_up }

pub fn toggle_hands_free() { @is_hands_free = not @is_hands_free }

// Plays both parts, from a speed at which the phantoms are only a few seconds away.
pub fn demonstrate() {
  if @duet.is_speeding_up { @duet.speed = max(@duet.speed, demonstration_speed) }
  @is_hands_free = true
}

pub fn come_to_rest() { clock.skip(@duet.come_to_rest()) }

// `earlier` is what was on the hide before.
pub fn reopen(earlier: Weave) { @duet.reopen(earlier) }

// Only `session.tap` calls this, and its claims say which note is struck.
pub fn strike(hold: Hold) {
  catch_up()
  bar = if hold is :bar(chosen) { chosen } else { library.tune.your_bar(@duet.beat.number) }
  perform(@duet.strike(bar))
}

pub fn catch_up() {
  // The speaker gets each note that the duet adds, and no other.
  claim Duet.advance.calls.size == 1
  claim last Duet.advance returned added and match added {
    some(id) => perform.calls.size == 1 and perform(id) called
    none => perform never called
  }

  elapsed = clock.tick()
  resting: Hold = if @is_hands_free { :part } else { :nothing }
  if @duet.advance(elapsed, library.tune, fingers.hands.held(@duet.now) else resting) is some(id) {
    perform(id)
  }
}

fn perform(id: Int) {
  // Whatever is highlighted, the note is struck once, on its own bar and at its own time.
  claim Speaker.strike.calls.size == 1
  claim before Speaker.strike(struck_id, struck_bar, struck_at, _) {
    any played in old @duet.woven.notes {
      played.id == id
        and struck_id == id
        and struck_bar == played.bar
        and struck_at - old clock.updated_at == played.at - old @duet.now
    }
  }

  // The recorder is told of it once, just as it's struck.
  claim recorder.hear.calls.size == 1
  claim before recorder.hear(told) {
    last spotlight.strike(sounded, at) returned _
      and told == Strike { at, bar: sounded.bar, player: sounded.player }
  }

  note = @duet.woven.notes.last_where(other => other.id == id) else panic("it was just added")
  heard = as_heard(note)
  spotlight.strike(note, heard.at)
  recorder.hear(heard)
  scribe.hear(note, @duet.beat.number)
}

// The notes that the speaker has lately been given.
pub fn given() -> List<Strike> { @duet.woven.notes.map(note => as_heard(note)) }

// One of the duet's notes, timed by the speaker's clock.
fn as_heard(note: Note) -> Strike {
  Strike { at: clock.updated_at + note.at - @duet.now, bar: note.bar, player: note.player }
}
