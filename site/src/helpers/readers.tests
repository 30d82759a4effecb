// Helpers that read back what the page shows.
import test_tabs { BrowserTab, css }

// These aren't taken from views/shapes, so that a slip there fails a test.
const lowest_bar_y = 349
const bar_spacing = 33

pub fn y_of(bar: Int) -> Int { lowest_bar_y - bar_spacing * bar }

// Where the dots in one group of the hide are, in the order that they're drawn.
pub fn dots(tab: BrowserTab, group: Str) -> List<Text> {
  List.filled_by(tab.count(css("{group} .dot")), i => {
    transform = tab.attribute(css("{group} .dot:nth-of-type({i + 1})"), "transform") else ""
    transform.replace("translate(", "").replace(")", "")
  })
}

// How far along each of those dots is, and the bar that it's drawn at.
pub fn dot_bars(tab: BrowserTab, group: Str) -> List<(F64, Int)> {
  dots(tab, group).map(place => {
    [x, y] = place.split(',').list().filter_map(part => part.to_float()) else panic("no point")
    (x, ((F64(lowest_bar_y) - y) / F64(bar_spacing)).to_int() else panic("no bar"))
  })
}

// The dots of each stripe on the hide.
pub fn dots_by_stripe(tab: BrowserTab) -> List<List<Text>> {
  List.filled_by(tab.count(css(".stripe")), i => dots(tab, ".stripe:nth-of-type({i + 1})"))
}

pub fn speed(tab: BrowserTab) -> Text { tab.texts(css(".speed-reading b")).join("") }

pub fn stripe_names(tab: BrowserTab) -> List<Text> { tab.texts(css(".choice strong")) }

pub fn forward_names(tab: BrowserTab) -> List<Text> {
  tab.texts(css(".choice[aria-pressed=true] strong"))
}

// Whether a switch is on, or another button is chosen.
pub fn is_on(tab: BrowserTab, target: Str) -> Bool {
  is_switch = tab.attribute(target, "role") == "switch"
  tab.attribute(target, if is_switch { "aria-checked" } else { "aria-pressed" }) == "true"
}

// The bars of both parts in the order that they're played, as digits.
pub fn score(tab: BrowserTab) -> Text {
  List
    .filled_by(12, i => tab.value("Partner's note {i + 1}") + tab.value("Your note {i + 1}"))
    .join("")
}

// These are much quicker than finding the controls by their labels.
pub fn her_part(tab: BrowserTab) -> Text { tab.attribute(css("polyline.you"), "points") else "" }

pub fn is_changed_in(tab: BrowserTab) -> Bool { tab.is_enabled(css(".parts .end")) }

// Her part in each listed tune that differs from how it came.
pub fn changed_tunes(tab: BrowserTab) -> List<Text> {
  var found = List<Text>()
  for place in 1..=tab.count(css(".tunes [aria-pressed]")) {
    tab.press_in(css(".tunes button:nth-of-type({place})"), "enter")
    if is_changed_in(tab) { found.push(her_part(tab)) }
  }

  found.sorted()
}

// Whether all of a control is within a window of this width, with none of its words cut off.
pub fn is_whole(tab: BrowserTab, target: Str, window_width: F64) -> Bool {
  box = tab.bounding_box(target)
  box.x >= 0.0 and box.x + box.width <= window_width and not tab.overflows_horizontally(target)
}
