// The keys and fingers that are down, and which of them counts as being held.
import ./duet { Hold }

// A press that's shorter than this is a tap, and plays just one note.
const hold_after_ms = 200

pub type Finger = on_key(Text) | pointer(Int)

data Press { finger: Finger, hold: Hold, since: Int }

pub type Hands { presses: List<Press> }

pub fn Hands.new() -> Hands { Hands { presses: [] } }

pub fn Hands.press(edit self, finger: Finger, hold: Hold, now: Int) {
  @lift(finger)
  @presses.push(Press { finger, hold, since: now })
}

pub fn Hands.lift(edit self, finger: Finger) { @presses.retain(press => press.finger != finger) }

// If she holds several things, the latest one is played.
pub fn Hands.held(self, now: Int) -> Hold? {
  @presses.last_where(press => now - press.since >= hold_after_ms)?.hold
}

pub fn Hands.is_on(self, hold: Hold) -> Bool { @presses.any(press => press.hold == hold) }
