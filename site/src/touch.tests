// Using the page with one hand while the other plays.
import test_tabs { BrowserTab, css, wait }
import ./helpers/fake_speaker { FakeSpeaker, has_forward }
import ./helpers/openers { open_touch_screen }
import ./helpers/readers { is_on }
import ./sound/speaker { Speaker }

with test_tabs, Speaker = FakeSpeaker {}

test "a second finger brings a stripe forward while the first holds the pad" {
  set_time_limit(120s)
  tab = open_touch_screen(390, 1000, frame_rate: 25)
  tab.type("Speed", "500")
  tab.finger_down("Your next note", 30.0, 30.0)
  wait(2s)
  tab.finger_down("High phantom", 20.0, 20.0, finger: 2)
  tab.finger_up(finger: 2)
  wait(1s)
  expect has_forward(8, bar => bar > 4)
  expect tab.count(css(".pad.down")) == 1
}

type OtherHand = idle | holding_the_pad | striking_a_bar

fn touch(tab: BrowserTab, target: Str, other_hand: OtherHand) {
  if other_hand == :holding_the_pad { tab.finger_down("Your next note", 30.0, 30.0, finger: 2) }
  tab.finger_down(target, 12.0, 12.0)
  if other_hand == :striking_a_bar {
    tab.finger_down("Bar 9", 12.0, 30.0, finger: 2)
    tab.finger_up(finger: 2)
  }

  tab.finger_up()
  if other_hand == :holding_the_pad { tab.finger_up(finger: 2) }
}

const toggles: List<Text> = [
  "High phantom", "Low phantom", "Partner", "You", "Speed up as I play", "Play my part for me",
  "Tall grass", "Gallop", "Three foals", "Waterhole",
]

test "each button around the instrument takes a touch just once, whatever her other hand does" {
  set_time_limit(120s)
  other_hand = each(OtherHand.idle, :holding_the_pad, :striking_a_bar)
  tab = open_touch_screen(700, 1000, frame_rate: 25)
  tab.type("Speed", "500")
  tab.click("Play my part for me")
  wait(2s)

  // The other three are Pause, Record and Invent a tune.
  expect tab.count(css(":is(.tunes, .chooser, .transport) button")) == toggles.size + 3
  for target in toggles {
    was_on = is_on(tab, target)
    touch(tab, target, other_hand)
    expect (target, is_on(tab, target)) == (target, not was_on)
  }

  touch(tab, "Invent a tune", other_hand)
  expect is_on(tab, "Invention 1")
  touch(tab, "Record", other_hand)
  touch(tab, "Stop recording", other_hand)
  expect tab.is_visible("Record")
  touch(tab, "Pause", other_hand)
  expect tab.is_visible("Play")

  // A touch leaves nothing behind that would swallow the next press.
  tab.press_in("Partner", "enter")
  expect is_on(tab, "Partner")
  tab.click("You")
  expect is_on(tab, "You")
}

test "a finger that slides off a button, or scrolls from it, doesn't press it" {
  set_time_limit(120s)
  tab = open_touch_screen(390, 1000, frame_rate: 25)
  tab.type("Speed", "500")

  // It's only shortened now, so that reaching the slider hasn't scrolled it.
  tab.resize(390, 700)
  if each(true, false) { tab.finger_down("Bar 9", 12.0, 30.0, finger: 2) }
  tab.finger_down("You", 12.0, 12.0)
  tab.finger_move("You", 12.0, -150.0)
  tab.finger_up()
  expect not is_on(tab, "You")
}
