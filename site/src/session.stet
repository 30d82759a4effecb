// Whether the page is playing, and whether that's the duet or a take. Each file in session/ does
// one of the jobs that this starts and stops.
import ./recorder
import ./rules/duet { Duet, Hold }
import ./rules/hands { Finger }
import ./rules/playback { Pace }
import ./rules/stripes as striping
import ./rules/tunes { Tune }
import ./session/clock
import ./session/fingers
import ./session/performance
import ./session/replay
import ./shelf { ListedTake }
import ./sound/speaker { Speaker }

pub var has_begun = false
pub var is_playing = false
pub var has_sound = true

// While she listens to a take, it plays in place of the duet. Both change in every frame, so
// `woven` keeps the stripes from being gathered as often.
pub live woven = replay.listening?.playback.woven else performance.duet.woven
pub live now = replay.listening?.playback.now else performance.duet.now
pub live stripes = striping.gather(@woven)
pub live sounding = striping.sounding(@stripes, @now)

pub fn play() {
  if @is_playing { return }
  @has_sound = Speaker.switch_on()

  // A take's next note may be due at once, so the speaker needs time to be given it.
  clock.resume(if replay.is_listening { duet.lookahead_ms } else { 0 })
  @is_playing = true
  @has_begun = true
}

pub fn demonstrate() {
  performance.demonstrate()
  play()
}

pub fn pause() {
  @is_playing = false
  if replay.is_listening { replay.come_to_rest() } else { performance.come_to_rest() }
  fingers.lift_all()
  recorder.pause()
}

pub fn toggle_playing() {
  if @is_playing { return pause() }
  if replay.is_over and copy replay.chosen is some(listed_take) { pause_at_start_of(listed_take) }
  play()
}

pub fn listen_to(listed_take: ListedTake) {
  pause_at_start_of(listed_take)
  play()
}

fn pause_at_start_of(listed_take: ListedTake) {
  leave_take()
  pause()
  replay.open(listed_take, performance.duet.woven)
  @has_begun = true
}

pub fn set_pace(wanted: Pace) {
  if wanted == replay.pace { return }
  replay.set_pace(wanted)
  restart_take_with_new_settings()
}

pub fn toggle_evening() {
  // In the duet, flipping it doesn't start, pause or move the music, or end a recording.
  claim if old replay.listening is none {
    identical(performance.duet, old performance.duet)
      and replay.listening is none
      and @is_playing == old @is_playing
      and clock.updated_at == old clock.updated_at
      and recorder.pause never called
      and recorder.stop never called
  }

  replay.toggle_evening()
  restart_take_with_new_settings()
}

fn restart_take_with_new_settings() {
  current = copy replay.listening else return

  // A shared take stays silent until she presses Play.
  has_started = @is_playing or current.playback.has_begun()
  pause_at_start_of(current.listed_take)
  if has_started { play() }
}

pub fn leave_take() {
  left = replay.close() else return
  performance.reopen(left)
  pause()
}

pub fn toggle_recording() {
  if recorder.is_recording {
    recorder.stop()
  } else if shelf.check_room() {
    leave_take()
    play()
    recorder.start(performance.given())
  }
}

// Any note of hers wakes the partner, so there's no note that isn't on the hide.
pub fn tap(hold: Hold) {
  // A tap adds one note of hers, on the very bar that she asked for, and that note is sounded.
  claim Duet.strike.calls.size == 1
  claim before Duet.strike(struck_in, struck) {
    match hold {
      :bar(asked) => struck == asked
      else => last Tune.your_bar(_, beat) returned next
        and beat == struck_in.beat.number
        and struck == next
    }
  }

  claim after Duet.strike(_, _) returned id { performance.perform(id) called }

  // The only other note that it can sound is one that has just fallen due.
  claim last Duet.advance returned due
    and performance.perform.calls.size == (if due is none { 1 } else { 2 })

  leave_take()
  play()
  performance.strike(hold)
}

pub fn press(finger: Finger, hold: Hold) {
  tap(hold)
  fingers.press(finger, hold, performance.duet.now)
}

pub fn lift(finger: Finger) {
  fingers.lift(finger)

  // A phone may not allow sound until the first touch has ended.
  if @is_playing { @has_sound = Speaker.switch_on() }
}

pub fn toggle_hands_free() {
  performance.toggle_hands_free()
  if performance.is_hands_free and not replay.is_listening { play() }
}

task keep_time {
  run while @is_playing

  loop {
    _ = await Window.next_frame()
    if replay.is_listening { replay.catch_up() } else { performance.catch_up() }
    if replay.is_over { pause() }
  }
}

task open_shared_take {
  restart on shelf.shared

  if shelf.shared is some(listed_take) { pause_at_start_of(listed_take) }
}

// It may have been deleted in another tab.
task leave_deleted_take {
  run while replay.chosen is some(chosen) and not shelf.listed.any(other => other.id == chosen.id)

  leave_take()
}

// A hidden tab gets no frames, so it can't keep time.
task pause_when_hidden {
  loop {
    await Window.wait_for(["visibilitychange"])
    if not Window.is_visible() { pause() }
  }
}
