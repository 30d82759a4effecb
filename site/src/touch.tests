// Using the page with one hand while the other plays.
import test_tabs { BrowserTab, css, open_blank_tab, wait }
import ./listening { FakeSpeaker, latest_gains }
import ./sound/speaker { Speaker }

with test_tabs, Speaker = FakeSpeaker {}

fn open_phone() -> BrowserTab {
  tab = open_blank_tab()
  tab.add_touch_screen()
  tab.resize(390, 1000)
  tab.visit("/")
  tab.set_frame_rate(25)
  tab.type("Speed", "500")
  tab
}

test "a second finger brings a stripe forward while the first holds the pad" {
  set_time_limit(120s)
  tab = open_phone()
  tab.finger_down("Your next note", 30.0, 30.0)
  wait(2s)
  tab.finger_down("High phantom", 20.0, 20.0, finger: 2)
  tab.finger_up(finger: 2)
  wait(1s)
  expect latest_gains(8).all(((bar, gain)) => gain == (if bar > 4 { 1.0 } else { 0.09 }))
  expect tab.count(css(".pad.down")) == 1
}
