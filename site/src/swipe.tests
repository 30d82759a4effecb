// Scrolling by touch, which mustn't be taken for a drag or a choice.
import test_tabs { BrowserTab, css, wait }
import ./helpers/fake_speaker { FakeSpeaker }
import ./helpers/openers { open_touch_screen }
import ./helpers/readers { forward_names, score }
import ./sound/speaker { Speaker }

with test_tabs, Speaker = FakeSpeaker {}

const waterhole = "711822918700711822716600"

fn scrolled(tab: BrowserTab) -> F64 { 0.0 - tab.bounding_box(css("main")).y }

fn scroll_to_notes(tab: BrowserTab) {
  notes = tab.bounding_box(css(".score"))
  tab.scroll_by(css(".coach"), 0.0, notes.y + notes.height / 2.0 - 350.0)
  wait(500ms)
}

// How far down its column a note on this bar has its center.
fn center_of(bar: Int) -> F64 { 152.0 - 16.0 * F64(bar) }

fn swipe(tab: BrowserTab, target: Str, x: F64, y: F64, down_by: F64) {
  tab.finger_down(target, x, y)
  tab.finger_move(target, x, y + down_by)
  tab.finger_up()
}

test "a swipe among the notes scrolls the page, and one from a note drags it" {
  set_time_limit(120s)
  tab = open_touch_screen(390, 700, frame_rate: 10)
  scroll_to_notes(tab)
  at_first = scrolled(tab)
  swipe(tab, "Partner's note 7", 7.0, center_of(7) + 70.0, -150.0)
  expect score(tab) == waterhole and scrolled(tab) > at_first + 100.0
  tab.reload()
  expect score(tab) == waterhole and tab.is_disabled("Restore the tune")

  scroll_to_notes(tab)
  before_drag = scrolled(tab)
  swipe(tab, "Your note 2", 7.0, center_of(8), center_of(5) - center_of(8))
  expect scrolled(tab) == before_drag and score(tab) == "711522918700711822716600"
}

fn open_with_phantoms() -> BrowserTab {
  tab = open_touch_screen(390, 700, frame_rate: 10)
  tab.type("Speed", "480")
  tab.click("Play my part for me")
  tab.scroll_by(css(".transport"), 0.0, -2000.0)
  wait(3s)
  tab
}

// Where the highest dot that shows is now, from the top left corner of the page.
fn on_high_phantom(tab: BrowserTab) -> (F64, F64) {
  showing = tab.bounding_boxes(css(".stripe .dot")).filter(dot => 20.0 < dot.x < 290.0)
  highest = showing.sorted_by(dot => dot.y.to_int() else panic("it's on the page"))[0]
  (highest.x + highest.width / 2.0, scrolled(tab) + highest.y + highest.height / 2.0)
}

fn touch_high_phantom(tab: BrowserTab, then_swipe_up_by: F64 = 0.0) {
  (x, y) = on_high_phantom(tab)
  tab.finger_down(css("main"), x, y)
  if then_swipe_up_by > 0.0 { tab.finger_move(css("main"), x, y - then_swipe_up_by) }
}

test "a swipe from the forward stripe only scrolls, and a tap lets it go" {
  set_time_limit(120s)
  tab = open_with_phantoms()
  tab.click("High phantom")
  touch_high_phantom(tab, then_swipe_up_by: 120.0)
  tab.finger_up()
  expect scrolled(tab) > 80.0 and forward_names(tab) == ["High phantom"]
  tab.scroll_by(css(".chooser"), 0.0, -2000.0)
  wait(500ms)
  touch_high_phantom(tab)
  tab.finger_up()
  expect forward_names(tab).is_empty()
}

test "a tap brings a stripe forward while another finger holds the pad, though it drifts away" {
  set_time_limit(120s)
  tab = open_with_phantoms()
  tab.finger_down("Your next note", 30.0, 30.0, finger: 2)
  touch_high_phantom(tab)
  wait(each(0ms, 300ms))
  tab.finger_up()
  expect forward_names(tab) == ["High phantom"] and tab.count(css(".pad.down")) == 1
}

test "a swipe drags a note just if it starts within 24 pixels of its center, and else scrolls" {
  set_time_limit(180s)

  // These start in a narrow column's last pixel, and well to one side in a wide one.
  (width, aside) = each((390, 6.0), (1280, -18.0))
  tab = open_touch_screen(width, 700, frame_rate: 10)
  scroll_to_notes(tab)
  (note, bar) = each(("Partner's note 4", 9), ("Partner's note 11", 6), ("Your note 12", 0))
  column = tab.bounding_box(note)
  (x, top) = (column.x + column.width / 2.0 + aside, scrolled(tab) + column.y)
  left = tab.bounding_box(css("main")).x
  for below in [-70.0, -26.0, -22.0, -12.0, 0.0, 12.0, 22.0, 26.0, 70.0] {
    y = center_of(bar) + below
    if not 0.0 < y < 160.0 { continue }
    at_first = scrolled(tab)

    // The swipes take turns to scroll down and up, and each is long enough to drag to an end.
    is_upward = tab.bounding_box(css(".score")).y > 250.0
    swipe(tab, css("main"), x - left, top + y, if is_upward { -170.0 } else { 170.0 })
    is_near = aside * aside + below * below <= 24.0 * 24.0
    dragged_to = if not is_near { bar } else if is_upward { 9 } else { 0 }
    expect (below, scrolled(tab) == at_first) == (below, is_near)
    expect (below, tab.value(note)) == (below, "{dragged_to}")
    tab.type(note, "{bar}")
    expect tab.is_disabled("Restore the tune")
  }
}

fn tune_and_highlight(tab: BrowserTab) -> List<Text> {
  lines = ["partner", "you"].map(name => tab.attribute(css("polyline.{name}"), "points") else "")
  lines + tab.texts(css(":is(.tunes, .chooser) [aria-pressed=true]"))
}

test "wherever a touch starts, it changes no tune and no highlight if it scrolls the page" {
  set_time_limit(180s)
  tab = open_with_phantoms()
  for key in ["r", "a", "1", "p"] { tab.press(key) }

  tab.type("Your note 2", "5")
  var at_first = tune_and_highlight(tab)
  expect at_first.size == 4

  // The instrument is the one part of the page that never scrolls it.
  parts = each(".stripe .dot", "button:not(.log, .pad)", "input")
  top = scrolled(tab)
  var scrolls = 0
  for box in tab.bounding_boxes(css(parts)) {
    (x, y) = (box.x + box.width / 2.0, top + box.y + box.height / 2.0)
    if x < 20.0 { continue }
    tab.scroll_by(css("main"), 0.0, y - scrolled(tab) - 350.0)
    wait(300ms)
    before = scrolled(tab)
    swipe(tab, css("main"), x, y, -60.0)
    if scrolled(tab) == before {
      at_first = tune_and_highlight(tab)
    } else {
      expect (x, y, tune_and_highlight(tab)) == (x, y, at_first)
      scrolls += 1
    }
  }

  expect scrolls >= 10
}

test "a swipe from a stripe chooses nothing even while the pad is held, when it can't scroll" {
  set_time_limit(120s)
  tab = open_with_phantoms()
  tab.finger_down("Your next note", 30.0, 30.0, finger: 2)
  touch_high_phantom(tab, then_swipe_up_by: 120.0)
  tab.finger_up()
  expect forward_names(tab).is_empty()
}

test "a tap anywhere in a column still moves its note there, and it can be dragged from there" {
  set_time_limit(120s)
  tab = open_touch_screen(390, 700, frame_rate: 10)
  scroll_to_notes(tab)
  for bar in [2, 3, 9] {
    tab.finger_down("Your note 2", 7.0, center_of(bar))
    tab.finger_up()
    expect tab.value("Your note 2") == "{bar}"
    wait(1s)
  }

  swipe(tab, "Your note 2", 7.0, center_of(9), center_of(5) - center_of(9))
  expect score(tab) == "711522918700711822716600"
}
