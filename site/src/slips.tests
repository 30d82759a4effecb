// Keeping hold of a melody while she misses notes, and its stripe breaks up or ends.
import test_tabs { BrowserTab, css, open_tab, wait }
import ./listening { FakeSpeaker, heard, latest_gains }
import ./sound/speaker { Speaker }

with test_tabs, Speaker = FakeSpeaker {}

const her_part_switch = "Play my part for me"

// The partner's first note comes after 400 ms.
fn open_playing(tune: Str, speed: Int) -> BrowserTab {
  tab = open_tab("/")
  tab.set_frame_rate(20)
  tab.click(tune)
  tab.type("Speed", "{speed}")
  tab.click(her_part_switch)
  tab
}

fn leave_out_her_part(tab: BrowserTab, time: Duration) {
  tab.click(her_part_switch)
  wait(time)
  tab.click(her_part_switch)
}

fn forward_names(tab: BrowserTab) -> List<Text> {
  tab.texts(css(".choice[aria-pressed=true] strong"))
}

test "the phantom that she chose is still forward after she misses a note" {
  set_time_limit(180s)
  (name, bars) = each(("High", [8, 9]), ("Middle", [4, 5]), ("Low", [0, 1]))
  tab = open_playing("Three foals", 420)
  wait(6s)
  tab.click("{name} phantom")

  // Her fifth note of the next round is due at 8494 ms.
  wait(2250ms)
  leave_out_her_part(tab, 250ms)
  for time in [4s, 10s] {
    wait(time)
    expect forward_names(tab) == ["{name} phantom"]
    expect latest_gains(24).all(((bar, gain)) => gain == (if bars.has(bar) { 1.0 } else { 0.09 }))
  }

  // Every other note has come, on its own bar and at its own time.
  tune = [8, 4, 0, 9, 5, 1, 8, 0, 4, 9, 1, 5, 8, 4, 0, 9, 4, 1, 8, 5, 0, 4, 1, 9]
  due = List.filled_by(157, i => (142 * i, tune[i % 24]))
  expect heard() == due[..57] + due[58..]
}
