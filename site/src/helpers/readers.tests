// Helpers that read back what the page shows.
import test_tabs { BrowserTab, css }

// Where the dots in one group of the hide are, in the order that they're drawn.
pub fn dots(tab: BrowserTab, group: Str) -> List<Text> {
  List.filled_by(tab.count(css("{group} .dot")), i => {
    transform = tab.attribute(css("{group} .dot:nth-of-type({i + 1})"), "transform") else ""
    transform.replace("translate(", "").replace(")", "")
  })
}

// The dots of each stripe on the hide.
pub fn dots_by_stripe(tab: BrowserTab) -> List<List<Text>> {
  List.filled_by(tab.count(css(".stripe")), i => dots(tab, ".stripe:nth-of-type({i + 1})"))
}

pub fn speed(tab: BrowserTab) -> Text { tab.texts(css(".pace b")).join("") }

pub fn stripe_names(tab: BrowserTab) -> List<Text> { tab.texts(css(".choice strong")) }

// The bars of both parts in the order that they're played, as digits.
pub fn score(tab: BrowserTab) -> Text {
  List
    .filled_by(12, i => tab.value("Partner's note {i + 1}") + tab.value("Your note {i + 1}"))
    .join("")
}

// Whether all of a control is within a window of this width, with none of its words cut off.
pub fn is_whole(tab: BrowserTab, target: Str, window_width: F64) -> Bool {
  box = tab.bounding_box(target)
  box.x >= 0.0 and box.x + box.width <= window_width and not tab.overflows_horizontally(target)
}
