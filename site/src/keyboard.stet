// The computer's keyboard as an instrument, and its shortcuts.
import widgets/shortcuts { Command }
import ./rules/duet { Hold }
import ./rules/mix { Highlight }
import ./rules/notes { Bar }
import ./session
import ./session/fingers
import ./spotlight

// The bars lie along the home row. These are the keys' positions, whatever the layout.
const bar_codes: List<Text> = [
  "KeyA", "KeyS", "KeyD", "KeyF", "KeyG", "KeyH", "KeyJ", "KeyK", "KeyL", "Semicolon",
]

type Shortcut = play_or_pause | record | choose(Highlight)

var listener = shortcuts.Listener()

// Each stripe has the digit of its place in the list.
fn commands() -> List<Command<Shortcut>> {
  var all: List<Command<Shortcut>> = [
    Command { id: :play_or_pause, label: "Play or pause", keys: "p" },
    Command { id: :record, label: "Record, or stop recording", keys: "r" },
    Command { id: :choose(:nothing), label: "Hear everything evenly", keys: "escape" },
  ]
  for place, stripe in session.sounding {
    if place < 9 {
      all.push(Command {
        id: :choose(:stripe(stripe.id)),
        label: "Bring forward",
        keys: "{place + 1}",
      })
    }
  }

  all
}

pub fn letter(bar: Bar) -> Text { bar_codes[bar].strip_prefix("Key") else ";" }

fn hold_for(code: Str) -> Hold? {
  if code == "Space" { return :part }
  :bar(try bar_codes.find_where(other => other == code))
}

pub fn key_down(event: KeyEvent) {
  // A Mac never reports a key that's let go while Command is down.
  if event.meta { fingers.lift_all() }
  if event.ctrl or event.alt or event.meta { return }
  if hold_for(event.code) is some(hold) {
    event.prevent_default()
    if not event.repeat { session.press(:on_key(event.code), hold) }
  } else if not event.repeat {
    match @listener.press(event, commands()) {
      some(:play_or_pause) => session.toggle_playing()
      some(:record) => session.toggle_recording()
      some(:choose(choice)) => spotlight.toggle(choice)
      none => {}
    }
  }
}

pub fn key_up(event: KeyEvent) {
  if hold_for(event.code) is none { return }

  // Otherwise Space would also press whichever button she clicked last.
  event.prevent_default()
  session.lift(:on_key(event.code))
}
