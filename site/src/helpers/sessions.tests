// Helpers that play a generated session on the page, as she might.
import test_tabs { BrowserTab, wait }
import ../rules/notes { Bar }
import ../rules/tunes { Preset }
import ./openers { open_playing }

const frame_rate = 25
const bar_keys: List<Text> = ["a", "s", "d", "f", "g", "h", "j", "k", "l", ";"]

pub type Key = space | bar(Bar)

pub table Speed | notes_a_minute: Int {
  slow          | 120
  brisk         | 360
  fastest       | 540
}

pub type Action =
  | tap(Key)
  | hold(Key)
  | pause_or_play
  | leave_and_return
  | stall
  | set_speed(Speed)
  | choose_tune(Preset)
  | flip_hands_free
  | flip_writing

pub data Step { action: Action, then_wait_ms: u8 }

// Three stripes form at once, so that even a short session has some to get wrong.
pub fn open_session(browser: Str = "tab") -> BrowserTab {
  open_playing(tune: "Three foals", frame_rate: frame_rate, browser: browser)
}

pub fn take_step(tab: BrowserTab, step: Step) {
  match step.action {
    :tap(key) => tab.press(name_of(key))
    :hold(key) => {
      tab.key_down(name_of(key))
      wait(500ms)
      tab.key_up(name_of(key))
    }
    :pause_or_play => tab.press("p")
    :leave_and_return => {
      tab.hide()
      tab.show()
    }
    :stall => {
      tab.set_frame_rate(4)
      wait(500ms)
      tab.set_frame_rate(frame_rate)
    }
    :set_speed(speed) => tab.type("Speed", "{speed.notes_a_minute}")
    :choose_tune(preset) => tab.click(preset.title)
    :flip_hands_free => tab.click("Play my part for me")
    :flip_writing => tab.click("Write the bars I strike into my part")
  }

  wait(Duration.from_ms(step.then_wait_ms))
}

// Ends a run in a pause, a whole minute after it was opened, so that the run that it's compared
// with meets the frames at the same moments. Closing the tab would cut a frame off from the fake
// speaker, which panics.
pub fn end_run(tab: BrowserTab, opened: Moment) {
  tab.hide()
  tab.show()
  wait(opened + 1m - Clock.now())
}

fn name_of(key: Key) -> Text {
  if key is :bar(bar) { bar_keys[bar] } else { "space" }
}
