// The computer's keyboard as an instrument.
import ./rules/duet { Hold }
import ./rules/notes { Bar }
import ./session

// The bars lie along the home row. These are the keys' positions, whatever the layout.
const bar_codes: List<Text> = [
  "KeyA", "KeyS", "KeyD", "KeyF", "KeyG", "KeyH", "KeyJ", "KeyK", "KeyL", "Semicolon",
]

pub fn letter(bar: Bar) -> Text { bar_codes[bar].strip_prefix("Key") else ";" }

fn hold_for(code: Str) -> Hold? {
  if code == "Space" { return :part }
  :bar(try bar_codes.find_where(other => other == code))
}

pub fn key_down(event: KeyEvent) {
  // A Mac never reports a key that's let go while Command is down.
  if event.meta { session.lift_all() }
  if event.ctrl or event.alt or event.meta { return }
  hold = hold_for(event.code) else return
  event.prevent_default()
  if not event.repeat { session.press(:on_key(event.code), hold) }
}

pub fn key_up(event: KeyEvent) {
  if hold_for(event.code) is none { return }

  // Otherwise Space would also press whichever button she clicked last.
  event.prevent_default()
  session.lift(:on_key(event.code))
}
