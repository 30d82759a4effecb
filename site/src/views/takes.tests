import test_tabs { BoundingBox, BrowserTab, css, wait }
import ../helpers/fake_speaker { FakeSpeaker }
import ../helpers/openers { open_touch_screen }
import ../helpers/readers { is_whole }
import ../helpers/take_steps { listed, record_tap }
import ../sound/speaker { Speaker }

with test_tabs, Speaker = FakeSpeaker {}

// No touch scrolls a window that's this tall.
const height = 1400

fn instrument(tab: BrowserTab) -> List<BoundingBox> { tab.bounding_boxes(css(".pad, .log")) }

test "on a phone the controls can be read whole, and recording doesn't move the instrument" {
  set_time_limit(120s)
  tab = open_touch_screen(390, height)
  at_first = instrument(tab)
  for _ in 0..3 {
    tab.tap("Record")
    wait(1100ms)
    expect instrument(tab) == at_first and is_whole(tab, "Stop recording", 390.0)
    tab.tap("Stop recording")
    expect instrument(tab) == at_first
  }

  tab.tap("Take 3")
  expect instrument(tab) == at_first and not tab.overflows_horizontally(css("html"))
  for label in [
    "Invent a tune", "Record", "Half speed", "As played", "Double speed", "Even out my timing",
    "Back to playing", "Take 3", "Copy a link to Take 3", "Delete Take 3",
  ] {
    expect is_whole(tab, label, 390.0)
  }
}

test "one touch deletes one take, though the next moves under her finger" {
  set_time_limit(120s)
  tab = open_touch_screen(390, height)
  for key in ["a", "s", "d"] { record_tap(tab, key) }

  tab.tap("Delete Take 1")
  wait(1s)
  expect listed(tab) == ["Take 2", "Take 3"]
}
