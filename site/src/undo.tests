// Restoring a tune, and the offer to undo that.
import test_tabs { BrowserTab, css, open_tab, wait }
import ./listening { FakeSpeaker }
import ./reading { score }
import ./sound/speaker { Speaker }

with test_tabs, Speaker = FakeSpeaker {}

fn offers(tab: BrowserTab) -> List<Text> { tab.texts(css(".toast > span")).sorted() }

// The newest offer is the first.
fn press_on_offer(tab: BrowserTab, title: Str, button: Str) {
  place = tab.texts(css(".toast > span")).find("Restored {title}.") else panic("it isn't offered")
  tab.press_in(css(".toast:nth-of-type({place + 1}) button", text: button), "enter")
}

fn restore_two_tunes() -> BrowserTab {
  tab = open_tab("/")
  tab.type("Your note 2", "5")
  tab.click("Gallop")
  tab.type("Your note 3", "4")
  tab.click("Waterhole")
  tab.click("Restore the tune")
  wait(2s)
  tab.click("Gallop")
  tab.click("Restore the tune")
  tab
}

test "each of two Restores can be undone, in either order" {
  tab = restore_two_tunes()
  expect offers(tab) == ["Restored Gallop.", "Restored Waterhole."]
  for title in each(["Waterhole", "Gallop"], ["Gallop", "Waterhole"]) {
    press_on_offer(tab, title, "Undo")
  }

  tab.reload()
  expect score(tab) == "711522918700711822716600"
  tab.click("Gallop")
  expect score(tab) == "006114280091182722711607"
}

test "each of two Restores is offered for its own ten seconds" {
  tab = restore_two_tunes()
  wait(7900ms)
  expect offers(tab) == ["Restored Gallop.", "Restored Waterhole."]
  wait(200ms)
  expect offers(tab) == ["Restored Gallop."]
  wait(1800ms)
  expect offers(tab) == ["Restored Gallop."]
  wait(200ms)
  expect offers(tab).is_empty()
}

fn restore_waterhole() -> BrowserTab {
  tab = open_tab("/")
  tab.type("Your note 2", "5")
  tab.click("Restore the tune")
  expect offers(tab) == ["Restored Waterhole."]
  tab
}

test "an offer that a change has ended doesn't come back when the note is moved back" {
  tab = restore_waterhole()
  tab.type("Your note 5", "3")
  expect offers(tab).is_empty()
  wait(each(2s, 40s))
  tab.type("Your note 5", "7")
  expect offers(tab).is_empty() and score(tab) == "711822918700711822716600"
}

test "a Restore in a second window is offered there alone, and brings back the newer changes" {
  first = restore_waterhole()
  for note in ["Your note 5", "Your note 6"] { first.type(note, "3") }

  wait(15s)
  second = open_tab("/")
  second.click("Restore the tune")
  expect offers(first).is_empty()
  second.click("Undo")
  for tab in [first, second] {
    expect score(tab) == "711822918303711822716600"
    tab.reload()
    expect score(tab) == "711822918303711822716600"
  }
}
