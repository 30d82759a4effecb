// Holds what the hide draws, and what the list says of it, against what the speaker was given.
import test_tabs { BrowserTab, css, open_tab, wait }
import ../helpers/fake_speaker { FakeSpeaker, forward_gain }
import ../helpers/readers { dot_bars, dots_by_stripe, y_of }
import ../helpers/sessions { Step, open_session, take_step }
import ../helpers/take_steps { AlwaysInSight }
import ../sound/speaker { Speaker }
import ./stage { Sight }

with test_tabs, Speaker = FakeSpeaker {}, Sight = AlwaysInSight {}

data Mark { x: F64, bar: Int, is_hers: Bool }

fn marks(tab: BrowserTab, stripe: Str) -> List<Mark> {
  drawn = dot_bars(tab, stripe)
  List.filled_by(drawn.size, i => {
    (x, bar) = drawn[i]
    dot = "{stripe} .dot:nth-of-type({i + 1})"
    expect tab.is_visible(css(dot))
    Mark { x, bar, is_hers: tab.is_visible(css("{dot}.you")) }
  })
}

// Reads each stripe's notes, and expects its band to go above and below each of them.
fn drawn_stripes(tab: BrowserTab) -> List<List<Mark>> {
  List.filled_by(tab.count(css(".stripe")), i => {
    stripe = ".stripe:nth-of-type({i + 1})"
    found = marks(tab, stripe)
    outline = tab.attribute(css("{stripe} .band"), "d") else ""
    expect tab.is_visible(css("{stripe} .band")) and not found.is_empty()
    for mark in found {
      y = y_of(mark.bar)
      expect outline.contains(" {mark.x},{y - 27} ") and outline.contains(" {mark.x},{y + 27} ")
    }

    found
  })
}

fn is_in_order(stripe: [Mark], played: [Mark]) -> Bool {
  var matched = 0
  for mark in played {
    if stripe.get(matched) == mark { matched += 1 }
  }

  matched == stripe.size
}

// She has to have been brought forward from the start, so that a note's gain says whose it is.
fn expect_hide_shows_what_was_heard(tab: BrowserTab, opened: Moment) {
  by_stripe = drawn_stripes(tab)
  var drawn = by_stripe.flat_map(stripe => stripe)
  drawn.sort_with((a, b) => a.x < b.x)
  struck = Speaker.strike.calls.sorted_by(call => call.args.at)

  // The hide remembers five seconds, and a pause can skip ahead by a tenth of one.
  recent = struck.count(call => call.args.at >= (Clock.now() - opened).ms() - 4900)
  expect recent <= drawn.size <= struck.size and not drawn.is_empty()

  played = List.filled_by(drawn.size, i => {
    call = struck[struck.size - drawn.size + i]
    Mark { x: drawn[i].x, bar: call.args.bar, is_hers: call.args.gain == forward_gain }
  })

  for mark in played {
    expect drawn.count(other => other == mark) == played.count(other => other == mark)
  }

  for stripe in by_stripe { expect is_in_order(stripe, played) }
}

// Chooses each listed stripe, to see which one it is on the hide.
fn expect_list_describes_hide(tab: BrowserTab) {
  expect tab.count(css(".choice")) == tab.count(css(".stripe.sounding"))
  for place in 1..=tab.count(css(".choice")) {
    choice = ".choice:nth-of-type({place})"
    tab.press_in(css(choice), "enter")
    found = marks(tab, ".stripe.forward")
    hers = found.count(mark => mark.is_hers)
    expect tab.texts(css("{choice} .tally")) == ["{found.size - hers} partner's", "{hers} yours"]

    latest = found[max(0, found.size - 8)..]
    hers_lately = latest.count(mark => mark.is_hers)
    partners_lately = latest.size - hers_lately
    is_uneven = found.size >= 4 and 0 < hers < found.size and min(hers_lately, partners_lately) < 2
    about = tab.texts(css("{choice} .about"))
    expect (about == ["Mostly your partner"]) == (is_uneven and partners_lately > hers_lately)
    expect (about == ["Mostly you"]) == (is_uneven and hers_lately > partners_lately)

    words = tab.texts(css(choice)).join("")
    if words.contains("phantom") { expect hers_lately >= 2 and partners_lately >= 2 }
    expect words.contains("Neither of you") == words.contains("phantom")
    expect words.contains("Your partner alone") == (hers == 0)
    expect words.contains("You alone") == (hers == found.size)
  }
}

type Steps = List<Step> where it.size <= 8

test "in any session, each note is drawn in one stripe, in played order" (steps: Steps) {
  set_time_limit(120s)
  opened = Clock.now()
  tab = open_session()
  tab.click("You")
  wait(1s)
  for step in steps { take_step(tab, step) }

  expect_hide_shows_what_was_heard(tab, opened)
  expect_list_describes_hide(tab)
}

test "in a take, each note is drawn in one stripe, in played order, until it's forgotten" {
  set_time_limit(120s)
  opened = Clock.now()
  tab = open_session()
  tab.click("You")
  tab.press("r")
  for chord in ["a f", "j", "; a s", "k k", "d", "g l", "h"] {
    wait(930ms)
    for key in chord.split(' ') { tab.press(key) }
  }

  tab.press("p")
  wait(6s)
  tab.click(each("Half speed", "As played", "Double speed"))
  if each(false, true) { tab.click("Even out my timing") }
  tab.click("Take 1")
  for _ in 0..2 {
    wait(3s)
    expect_hide_shows_what_was_heard(tab, opened)
  }

  expect_list_describes_hide(tab)
}

test "three phantoms are drawn whole, as old notes are forgotten" {
  set_time_limit(120s)
  opened = Clock.now()
  tab = open_session()
  tab.click("You")
  wait(7s)

  // These are the notes from 2080 ms to 7000 ms.
  expect dots_by_stripe(tab).map(stripe => stripe.size).sorted() == [13, 14, 15]
  expect tab.count(css(".choice .phantom")) == 3
  expect_hide_shows_what_was_heard(tab, opened)
  expect_list_describes_hide(tab)
}

test "a crowd of stripes is drawn, with those that have ended and those of one note" {
  set_time_limit(120s)
  opened = Clock.now()
  tab = open_tab("/")
  tab.click("You")
  for _ in 0..2 {
    for key in "a f j ; a f j ; a s d a".split(' ') { tab.press(key) }
    wait(2400ms)
  }

  for key in "a a a a a f j ;".split(' ') { tab.press(key) }

  sizes = dots_by_stripe(tab).map(stripe => stripe.size)
  expect sizes.size >= 8 and sizes.has(1) and tab.count(css(".choice")) < sizes.size
  expect_hide_shows_what_was_heard(tab, opened)
  expect_list_describes_hide(tab)
}

test "the preview has a stripe for each of a tune's phantoms" {
  tab = open_tab("/")
  tab.click("Three foals")

  // Five seconds hold 40 notes at the preview's speed.
  expect dots_by_stripe(tab).map(stripe => stripe.size) == [14, 13, 13]
}
