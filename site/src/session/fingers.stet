// The keys and fingers that she has down.
import ../rules/duet { Hold }
import ../rules/hands as holding { Finger, Hands }

pub var hands = Hands()

pub fn press(finger: Finger, hold: Hold, now: Int) { @hands.press(finger, hold, now) }

pub fn lift(finger: Finger) { @hands.lift(finger) }

pub fn lift_all() { @hands = Hands() }

// A key that's let go in another window is never reported.
task lift_when_away {
  loop {
    await Window.wait_for(["blur"])
    lift_all()
  }
}
