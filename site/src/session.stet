// What's being played, and the clock that moves it along.
import ./rules/duet as duets { Duet }
import ./rules/mix
import ./sound/speaker { Speaker }
import ./rules/stripes as striping
import ./rules/tunes { Preset }

pub var tune = Preset.waterhole.tune()
pub var duet = Duet()
pub var is_playing = false
pub var is_hands_free = false
pub var has_sound = true

// When the duet was last brought up to date.
var updated_at = 0

// The duet changes in every frame, so this keeps the stripes from being gathered as often.
live woven = @duet.woven
pub live stripes = striping.gather(@woven)

pub fn play() {
  if @is_playing { return }
  @has_sound = Speaker.switch_on()
  @updated_at = speaker.clock_ms()
  @is_playing = true
}

pub fn pause() { @is_playing = false }

// Once she has chosen a speed, it stays there.
pub fn set_speed(speed: duets.Speed) {
  @duet.speed = speed
  @duet.is_speeding_up = false
}

pub fn toggle_speeding_up() { @duet.is_speeding_up = not @duet.is_speeding_up }

pub fn toggle_hands_free() {
  @is_hands_free = not @is_hands_free
  if @is_hands_free { play() }
}

fn catch_up() {
  elapsed = speaker.clock_ms() - @updated_at
  @updated_at += elapsed
  if @duet.advance(elapsed, @tune, if @is_hands_free { :part } else { :nothing }) is some(id) {
    sound(id)
  }
}

fn sound(id: Int) {
  note = @duet.woven.notes.last_where(other => other.id == id) else panic("it was just added")
  at = @updated_at + note.at - @duet.now
  Speaker.strike(id, note.bar, at, mix.loudness_of(note, :nothing).gain)
}

task keep_time {
  run while @is_playing

  loop {
    _ = await Window.next_frame()
    catch_up()
  }
}

// A hidden tab gets no frames, so it can't keep time.
task pause_when_hidden {
  loop {
    await Window.wait_for(["visibilitychange"])
    if not Window.is_visible() { pause() }
  }
}
