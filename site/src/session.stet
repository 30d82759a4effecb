// What's being played, and the clock that moves it along.
import ./library
import ./recorder
import ./rules/duet as duets { Duet, Hold }
import ./rules/hands { Finger }
import ./rules/notes { Note, Strike }
import ./rules/playback { Pace }
import ./rules/stripes as striping
import ./rules/tunes { Tune }
import ./session/clock
import ./session/fingers
import ./session/replay
import ./session/scribe
import ./shelf { Listed }
import ./sound/speaker { Speaker }
import ./spotlight

const demonstration_speed = 190

pub var duet = Duet()
pub var has_begun = false
pub var is_playing = false
pub var is_hands_free = false
pub var has_sound = true

// While she listens to a take, it plays in place of the duet. Both change in every frame, so
// `woven` keeps the stripes from being gathered as often.
pub live woven = replay.listening?.playback.woven else @duet.woven
pub live now = replay.listening?.playback.now else @duet.now
pub live stripes = striping.gather(@woven)
pub live sounding = striping.sounding(@stripes, @now)

pub fn play() {
  if @is_playing { return }
  @has_sound = Speaker.switch_on()

  // A take's next note may be due at once, so the speaker needs time to be given it.
  clock.resume(if replay.is_listening { duets.lookahead_ms } else { 0 })
  @is_playing = true
  @has_begun = true
}

// Plays both parts, from a speed at which the phantoms are only a few seconds away.
pub fn demonstrate() {
  if @duet.is_speeding_up { @duet.speed = max(@duet.speed, demonstration_speed) }
  @is_hands_free = true
  play()
}

pub fn pause() {
  @is_playing = false
  if replay.is_listening { replay.come_to_rest() } else { clock.skip(@duet.come_to_rest()) }
  fingers.lift_all()
  recorder.pause()
}

pub fn toggle_playing() {
  if @is_playing { return pause() }
  if replay.is_over and copy replay.chosen is some(listed) { pause_at_start_of(listed) }
  play()
}

pub fn listen_to(listed: Listed) {
  pause_at_start_of(listed)
  play()
}

fn pause_at_start_of(listed: Listed) {
  leave_take()
  pause()
  replay.open(listed, @duet.woven)
  @has_begun = true
}

pub fn set_pace(wanted: Pace) {
  if wanted == replay.pace { return }
  replay.set_pace(wanted)
  restart_take_with_new_settings()
}

pub fn toggle_evening() {
  // In the duet, flipping it doesn't start, pause or move the music, or end a recording.
  claim if old replay.listening is none {
    identical(@duet, old @duet)
      and replay.listening is none
      and @is_playing == old @is_playing
      and clock.updated_at == old clock.updated_at
      and recorder.pause never called
      and recorder.stop never called
  }

  replay.toggle_evening()
  restart_take_with_new_settings()
}

fn restart_take_with_new_settings() {
  current = copy replay.listening else return

  // A shared take stays silent until she presses Play.
  has_started = @is_playing or current.playback.has_begun()
  pause_at_start_of(current.listed)
  if has_started { play() }
}

pub fn leave_take() {
  left = replay.close() else return
  @duet.reopen(left)
  pause()
}

pub fn toggle_recording() {
  if recorder.is_recording {
    recorder.stop()
  } else if shelf.check_room() {
    leave_take()
    play()
    recorder.start(@duet.woven.notes.map(note => as_heard(note)))
  }
}

// Any note of hers wakes the partner, so there's no note that isn't on the hide.
pub fn tap(hold: Hold) {
  // A tap adds one note of hers, on the very bar that she asked for, and that note is sounded.
  claim Duet.strike.calls.size == 1
  claim before Duet.strike(struck_in, struck) {
    match hold {
      :bar(asked) => struck == asked
      else => last Tune.your_bar(_, beat) returned next
        and beat == struck_in.beat.number
        and struck == next
    }
  }

  claim after Duet.strike(_, _) returned id { perform(id) called }

  // The only other note that it can sound is one that has just fallen due.
  claim last Duet.advance returned due and perform.calls.size == (if due is none { 1 } else { 2 })

  leave_take()
  play()
  catch_up()
  bar = if hold is :bar(chosen) { chosen } else { library.tune.your_bar(@duet.beat.number) }
  perform(@duet.strike(bar))
}

pub fn press(finger: Finger, hold: Hold) {
  tap(hold)
  fingers.press(finger, hold, @duet.now)
}

pub fn lift(finger: Finger) {
  fingers.lift(finger)

  // A phone may not allow sound until the first touch has ended.
  if @is_playing { @has_sound = Speaker.switch_on() }
}

// Once she has chosen a speed, it stays there.
pub fn set_speed(speed: duets.Speed) {
  @duet.speed = speed
  @duet.is_speeding_up = false
}

pub fn toggle_speeding_up() { @duet.is_speeding_up = not @duet.is_speeding_up }

pub fn toggle_hands_free() {
  @is_hands_free = not @is_hands_free
  if @is_hands_free and not replay.is_listening { play() }
}

fn catch_up() {
  // The speaker gets each note that the duet adds, and no other.
  claim Duet.advance.calls.size == 1
  claim last Duet.advance returned added and match added {
    some(id) => perform.calls.size == 1 and perform(id) called
    none => perform never called
  }

  elapsed = clock.tick()
  resting: Hold = if @is_hands_free { :part } else { :nothing }
  if @duet.advance(elapsed, library.tune, fingers.hands.held(@duet.now) else resting) is some(id) {
    perform(id)
  }
}

fn perform(id: Int) {
  // Whatever is highlighted, the note is struck once, on its own bar and at its own time.
  claim Speaker.strike.calls.size == 1
  claim before Speaker.strike(struck_id, struck_bar, struck_at, _) {
    any played in old @duet.woven.notes {
      played.id == id
        and struck_id == id
        and struck_bar == played.bar
        and struck_at - old clock.updated_at == played.at - old @duet.now
    }
  }

  // The recorder is told of it once, just as it's struck.
  claim recorder.hear.calls.size == 1
  claim before recorder.hear(told) {
    last spotlight.strike(sounded, at) returned _
      and told == Strike { at, bar: sounded.bar, player: sounded.player }
  }

  note = @duet.woven.notes.last_where(other => other.id == id) else panic("it was just added")
  heard = as_heard(note)
  spotlight.strike(note, heard.at)
  recorder.hear(heard)
  scribe.hear(note, @duet.beat.number)
}

// One of the duet's notes, timed by the speaker's clock.
fn as_heard(note: Note) -> Strike {
  Strike { at: clock.updated_at + note.at - @duet.now, bar: note.bar, player: note.player }
}

task keep_time {
  run while @is_playing

  loop {
    _ = await Window.next_frame()
    if replay.is_listening { replay.catch_up() } else { catch_up() }
    if replay.is_over { pause() }
  }
}

task open_shared_take {
  restart on shelf.shared

  if shelf.shared is some(listed) { pause_at_start_of(listed) }
}

// It may have been deleted in another tab.
task leave_deleted_take {
  run while replay.chosen is some(chosen) and not shelf.listed.any(other => other.id == chosen.id)

  leave_take()
}

// A hidden tab gets no frames, so it can't keep time.
task pause_when_hidden {
  loop {
    await Window.wait_for(["visibilitychange"])
    if not Window.is_visible() { pause() }
  }
}
