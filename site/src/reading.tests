// Helpers that read back what the page shows.
import test_tabs { BrowserTab, css }

// Where the dots in one group of the hide are, in the order that they're drawn.
pub fn dots(tab: BrowserTab, group: Str) -> List<Text> {
  List.filled_by(tab.count(css("{group} .dot")), i => {
    transform = tab.attribute(css("{group} .dot:nth-of-type({i + 1})"), "transform") else ""
    transform.replace("translate(", "").replace(")", "")
  })
}

pub fn speed(tab: BrowserTab) -> Text { tab.texts(css(".pace b")).join("") }
