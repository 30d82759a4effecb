// A line of advice on what to do next.
import ../rules/advice { Scene }
import ../session
import ../session/performance
import ../session/replay
import ../spotlight

pub view Coach() {
  live scene = Scene {
    sounding: session.sounding,
    highlight: spotlight.highlight,
    speed: performance.duet.speed,
    is_speeding_up: performance.duet.is_speeding_up,
    is_take: replay.is_listening,
  }

  <p class="coach" role="status">
    if session.is_playing {
      {advice.advise(@scene).text}
    } else if replay.chosen is some(chosen) {
      "Paused. Press Play to hear {chosen.name}."
    } else if session.has_begun {
      "Paused. Play any note, and your partner will carry on."
    } else {
      "A duet with a tireless xylophone partner, after the amadinda music of Uganda."
    }
  </p>
}
