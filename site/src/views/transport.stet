// The controls for starting, stopping, recording and the speed.
import icons { Icon }
import ../recorder
import ../rules/duet
import ../session
import ../session/performance
import ./button { Button }
import ./switch { Switch }

pub view Transport() {
  <div class="transport">
    <Button class="primary" on.press={session.toggle_playing()}>
      if session.is_playing {
        <Icon name={icons.pause}/>"Pause"
      } else {
        <Icon name={icons.play}/>"Play"
      }
    </Button>
    <Button class="record" class.on={recorder.is_recording} on.press={session.toggle_recording()}>
      <span class="lamp"></span>
      if recorder.is_recording { "Stop recording" } else { "Record" }
    </Button>
    <div class="speed">
      <input
        type="range"
        aria-label="Speed"
        min={duet.slowest}
        max={duet.fastest}
        step={duet.speed_step}
        value={performance.duet.speed}
        on.input={performance.set_speed(value)}
      />
      <span class="speed-reading"><b>"{performance.duet.speed}"</b>" notes a minute"</span>
    </div>
    <Switch
      label="Speed up as I play"
      is_on={performance.duet.is_speeding_up}
      on.flip={performance.toggle_speeding_up()}
    />
    <Switch
      label="Play my part for me"
      is_on={performance.is_hands_free}
      on.flip={session.toggle_hands_free()}
    />
  </div>
}
