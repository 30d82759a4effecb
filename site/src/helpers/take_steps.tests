// Helpers that record takes on the page, and read back the list of them.
import test_tabs { BrowserTab, css, open_tab, wait }
import ../rules/links
import ../rules/notes { Strike }
import ../rules/takes { Take }
import ../views/stage { Sight }
import ./fake_speaker { heard, heard_after }
import ./openers { open_playing }

// With this, a test can choose a take in the simulated browser, which has no layout.
pub data AlwaysInSight {}

pub AlwaysInSight is Sight {
  fn shows_any_of_stage(self) -> Bool { true }
}

pub fn listed(tab: BrowserTab) -> List<Text> { tab.texts(css(".takes li strong")) }

pub fn sizes(tab: BrowserTab) -> List<Text> { tab.texts(css(".takes li small")) }

pub fn record_waterhole() -> BrowserTab {
  tab = open_playing(tune: "Waterhole", speed: 200, is_recording: true, frame_rate: 20)
  wait(14_600ms)
  tab.click("Stop recording")
  tab
}

// This is still recording at 2,350 ms, when the partner's third note is waiting.
pub fn play_three_taps() -> BrowserTab {
  tab = open_tab("/")
  tab.type("Speed", "120")
  tab.click("Record")
  wait(950ms)
  tab.press("l")
  wait(400ms)
  tab.press("a")
  tab.press("d")
  wait(1s)
  tab
}

// Records a take of just one tap, and leaves the duet paused.
pub fn record_tap(tab: BrowserTab, key: Str) {
  for pressed in ["r", key, "r", "p"] { tab.press(pressed) }
}

// The times and bars of the take that `play_three_taps` makes, if she stops it without pausing.
pub const three_taps: List<(Int, Int)> = [(0, 7), (550, 8), (950, 0), (950, 2), (1000, 1)]

// Presses a button that starts a take, and returns all that sounds until the page has paused.
pub fn hear_out(tab: BrowserTab, target: Str) -> List<(Int, Int)> {
  earlier = heard().size
  tab.click(target)
  wait_for_the_end(tab)
  heard_after(earlier)
}

pub fn wait_for_the_end(tab: BrowserTab) {
  expect tab.is_visible("Pause")
  for _ in 0..130 {
    wait(1s)
    if tab.texts(css(".transport .primary")) == ["Play"] { return }
  }

  panic("no take is this long")
}

// The times and bars of a take of 20 notes, half a second apart.
pub fn long_take() -> List<(Int, Int)> { List.filled_by(20, i => (500 * i, 3 * i % 10)) }

pub fn long_link() -> Text {
  link_to(long_take().map(((at, bar)) => Strike { at, bar, player: :partner }))
}

pub fn link_to(strikes: [Strike]) -> Text {
  "/?take={links.write(Take.from_strikes(strikes) else panic("it's in order"))}"
}
