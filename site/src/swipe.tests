// Scrolling by touch, which mustn't be taken for a drag or a choice.
import test_tabs { BrowserTab, css, open_blank_tab, wait }
import ./listening { FakeSpeaker }
import ./reading { score }
import ./sound/speaker { Speaker }

with test_tabs, Speaker = FakeSpeaker {}

const waterhole = "711822918700711822716600"

fn open_phone() -> BrowserTab {
  tab = open_blank_tab()
  tab.add_touch_screen()
  tab.resize(390, 700)
  tab.visit("/")
  tab.set_frame_rate(10)
  tab
}

fn scrolled(tab: BrowserTab) -> F64 { 0.0 - tab.bounding_box(css("main")).y }

fn scroll_to_notes(tab: BrowserTab) {
  notes = tab.bounding_box(css(".score"))
  tab.scroll_by(css(".coach"), 0.0, notes.y + notes.height / 2.0 - 350.0)
  wait(500ms)
}

// How far down its column a note on this bar has its center.
fn center_of(bar: Int) -> F64 { 152.0 - 16.0 * F64(bar) }

fn swipe(tab: BrowserTab, target: Str, x: F64, y: F64, down_by: F64) {
  tab.finger_down(target, x, y)
  tab.finger_move(target, x, y + down_by)
  tab.finger_up()
}

test "a swipe among the notes scrolls the page, and one from a note drags it" {
  set_time_limit(120s)
  tab = open_phone()
  scroll_to_notes(tab)
  at_first = scrolled(tab)
  swipe(tab, "Partner's note 7", 7.0, center_of(7) + 70.0, -150.0)
  expect score(tab) == waterhole and scrolled(tab) > at_first + 100.0
  tab.reload()
  expect score(tab) == waterhole and tab.is_disabled("Restore the tune")

  scroll_to_notes(tab)
  before_drag = scrolled(tab)
  swipe(tab, "Your note 2", 7.0, center_of(8), center_of(5) - center_of(8))
  expect scrolled(tab) == before_drag and score(tab) == "711522918700711822716600"
}

fn open_with_phantoms() -> BrowserTab {
  tab = open_phone()
  tab.type("Speed", "480")
  tab.click("Play my part for me")
  tab.scroll_by(css(".transport"), 0.0, -2000.0)
  wait(3s)
  tab
}

fn forward(tab: BrowserTab) -> List<Text> { tab.texts(css(".choice[aria-pressed=true] strong")) }

// In the hide's own units, this is on the high phantom wherever that has drifted to.
const stripe_x = 700.0
const stripe_y = 100.0

test "a swipe from the forward stripe only scrolls, and a tap lets it go" {
  set_time_limit(120s)
  tab = open_with_phantoms()
  tab.click("High phantom")

  // A unit is half a pixel.
  swipe(tab, css(".hide"), stripe_x, stripe_y, -240.0)
  expect scrolled(tab) > 80.0 and forward(tab) == ["High phantom"]
  tab.scroll_by(css(".chooser"), 0.0, -2000.0)
  wait(500ms)
  tab.finger_down(css(".hide"), stripe_x, stripe_y)
  tab.finger_up()
  expect forward(tab).is_empty()
}

test "a tap brings a stripe forward while another finger holds the pad, though it drifts away" {
  set_time_limit(120s)
  tab = open_with_phantoms()
  tab.finger_down("Your next note", 30.0, 30.0, finger: 2)
  tab.finger_down(css(".hide"), stripe_x, stripe_y)
  wait(each(0ms, 300ms))
  tab.finger_up()
  expect forward(tab) == ["High phantom"] and tab.count(css(".pad.down")) == 1
}
