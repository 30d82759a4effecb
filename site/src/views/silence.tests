import sim { always }
import test_tabs { BrowserTab, css, open_tab, wait }
import ../helpers/openers { open_touch_screen }
import ../rules/notes { Bar }

// It stays silent until it has been switched on this many times.
shared type ShySpeaker { tries_needed: Int }

ShySpeaker is Speaker {
  fn switch_on(edit self) -> Bool {
    @tries_needed -= 1
    true
  }

  fn is_held_back(self) -> Bool { @tries_needed > 0 }
  fn strike(self, _id: Int, _bar: Bar, _at: Int, _gain: F64) {}
  fn set_gain(self, _id: Int, _gain: F64) {}
  fn withdraw(self, _id: Int) {}
}

const words = "No sound yet. Lift your finger, then tap once."

fn is_told(tab: BrowserTab) -> Bool { tab.texts(css(".silence")) == [words] }

test "she's told while her first touch holds the pad in silence, and nothing moves"
    with test_tabs, Speaker = ShySpeaker { tries_needed: 2 } {
  set_time_limit(120s)
  tab = open_touch_screen(each(340, 1280), 800, frame_rate: 60)
  boxes = [tab.bounding_box("Your next note"), tab.bounding_box(css(".xylophone"))]
  tab.finger_down("Your next note", 30.0, 30.0)
  wait(100ms)
  held = tab.bounding_box("Your next note")
  wait(900ms)
  expect is_told(tab) and tab.bounding_box("Your next note") == held
  expect tab.bounding_box(css(".xylophone")) == boxes[1]
  tab.finger_up()
  wait(20ms)
  expect not is_told(tab)
  expect [tab.bounding_box("Your next note"), tab.bounding_box(css(".xylophone"))] == boxes
}

test "it takes half a second of playing, and a pause starts that over"
    with test_tabs, Speaker = ShySpeaker { tries_needed: 99 } {
  tab = open_tab("/")
  for _ in 0..2 {
    wait(1s)
    tab.press("p")
    wait(490ms)
    expect not is_told(tab)
    wait(30ms)
    expect is_told(tab)
    tab.press("p")
    expect not is_told(tab)
  }
}

test "the tap that wakes the sound can be anywhere"
    with test_tabs, Speaker = ShySpeaker { tries_needed: 2 } {
  tab = open_tab("/")
  tab.press("p")
  wait(1s)
  expect is_told(tab)
  tab.click(css("h1"))
  wait(20ms)
  expect not is_told(tab)
}

test "she's never told if the sound starts at once"
    with test_tabs, Speaker = ShySpeaker { tries_needed: 1 } {
  tab = open_tab("/")
  always(
    () => not is_told(tab),
    () => {
      tab.key_down("space")
      wait(2s)
    },
  )
}
