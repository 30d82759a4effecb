// The instrument. The partner sits on its far side, and she sits on the near one.
import ../keyboard
import ../library
import ../rules/duet { Hold, Timing }
import ../rules/notes { Bar, bar_count }
import ../session
import ../session/fingers
import ../session/performance
import ../session/replay

const glow_ms = 400

live glowing = session.woven.notes.filter(note => 0 <= session.now - note.at < glow_ms)
live suggested = library.tune.your_bar(performance.duet.beat_to_answer())

pub view Xylophone() {
  <div class="xylophone" role="group" aria-label="Xylophone">
    for bar in 0..bar_count { <Log bar={bar}/> }
  </div>
}

view Log(bar: Bar) {
  <Playable hold={:bar(bar)} class="log" aria-label="Bar {bar + 1}" style.height="{100 - 3 * bar}%">
    <span class="letter">{keyboard.letter(bar)}</span>
    if bar == @suggested and not replay.is_listening { <span class="suggested"></span> }
    for note in @glowing {
      if note.bar == bar { <span class="glow {note.player.name}"></span> }
    }
  </Playable>
}

pub view Pad() {
  <Playable hold={:part} class="pad" aria-label="Your next note">
    <strong>"Your next note"</strong>
    <span>
      "Tap "
      <span class="keys">"here or "<kbd>"Space"</kbd>" "</span>
      "in each gap. "
      <br/>
      "Hold it to keep going."
    </span>
    <span class="timing">
      if replay.is_listening {
        "A tap ends the take"
      } else if performance.is_hands_free {
        "Being played for you"
      } else {
        {verdict(performance.duet.timing, performance.duet.streak)}
      }
    </span>
  </Playable>
}

fn verdict(timing: Timing?, streak: Int) -> Text {
  match timing {
    none => "Waiting for you"
    some(:early) => "A little early"
    some(:late) => "A little late"
    some(:in_the_gap) => if streak > 1 { "In the gap, {streak} in a row" } else { "In the gap" }
  }
}

// A button that sounds as it goes down, and can be held. The empty pointermove handler makes it
// follow a pointer that slides off it. Enter and screen readers send a click that has no count.
view Playable(hold: Hold, children: view(), ...button) {
  <button
    ...
    class.down={fingers.hands.is_on(hold)}
    on.pointerdown={if event.button == 0 { session.press(:pointer(event.id), hold) }}
    on.pointermove={}
    on.pointerup={session.lift(:pointer(event.id))}
    on.pointercancel={session.lift(:pointer(event.id))}
    on.contextmenu.prevent={}
    on.click={if event.click_count == 0 { session.tap(hold) }}
  >
    children()
  </button>
}
