// What's being played, and the clock that moves it along.
import ./rules/duet as duets { Duet }
import ./rules/stripes as striping
import ./rules/tunes { Preset }

pub var tune = Preset.waterhole.tune()
pub var duet = Duet()
pub var is_playing = false
pub var is_hands_free = false

// When the duet was last brought up to date.
var updated_at = Clock.monotonic()

// The duet changes in every frame, so this keeps the stripes from being gathered as often.
live woven = @duet.woven
pub live stripes = striping.gather(@woven)

pub fn play() {
  if @is_playing { return }
  @updated_at = Clock.monotonic()
  @is_playing = true
}

pub fn pause() { @is_playing = false }

// Once she has chosen a speed, it stays there.
pub fn set_speed(speed: duets.Speed) {
  @duet.speed = speed
  @duet.is_speeding_up = false
}

pub fn toggle_speeding_up() { @duet.is_speeding_up = not @duet.is_speeding_up }

pub fn toggle_hands_free() {
  @is_hands_free = not @is_hands_free
  if @is_hands_free { play() }
}

fn catch_up() {
  elapsed = (Clock.monotonic() - @updated_at).ms()
  @updated_at += Duration.from_ms(elapsed)
  @duet.advance(elapsed, @tune, if @is_hands_free { :part } else { :nothing })
}

task keep_time {
  run while @is_playing

  loop {
    _ = await Window.next_frame()
    catch_up()
  }
}

// A hidden tab gets no frames, so it can't keep time.
task pause_when_hidden {
  loop {
    await Window.wait_for(["visibilitychange"])
    if not Window.is_visible() { pause() }
  }
}
