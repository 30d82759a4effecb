import test_tabs { BrowserTab, css, open_tab, wait }
import ../helpers/fake_speaker { FakeSpeaker, heard }
import ../helpers/readers { dots }
import ../sound/speaker { Speaker }

with test_tabs, Speaker = FakeSpeaker {}

// At this speed the partner plays 400 ms after her first note, and then every 800 ms.
fn open_steady() -> BrowserTab {
  tab = open_tab("/")
  tab.click("Speed up as I play")
  tab
}

fn bars() -> List<Int> { heard().map(note => note.1) }

test "Space wakes the partner, and plays her part a note at a time" {
  tab = open_steady()
  tab.press("space")
  wait(800ms)
  tab.press("space")
  expect tab.texts(css(".log:has(.suggested)")) == ["L"]
  wait(830ms)
  tab.press("space")
  expect heard() == [(0, 0), (400, 7), (800, 1), (1200, 1), (1630, 8)]
  expect tab.texts(css(".timing")) == ["In the gap, 3 in a row"]
  expect tab.texts(css(".log:has(.glow.you)")) == ["L"]

  // The switch still has the focus, but Space hasn't flipped it.
  expect tab.attribute("Speed up as I play", "aria-checked") == "false"
}

test "she's told if a note is early or late" {
  (delay, verdict) = each((480ms, "A little early"), (1080ms, "A little late"))
  tab = open_steady()
  tab.click("Play")
  wait(delay)
  tab.click("Your next note")
  expect tab.texts(css(".timing")) == [verdict]
}

test "the home row plays the bars in order, and every note is drawn" {
  tab = open_steady()
  for key in "a s d f g h j k l ; ctrl+a q".split(' ') { tab.press(key) }

  expect bars() == [0, 1, 2, 3, 4, 5, 6, 7, 8, 9]
  expect tab.count(css(".stripe .dot.you")) == 10
}

test "a click, a touch and Enter each strike a bar once" {
  tab = open_steady()
  tab.click("Bar 3")
  tab.tap("Bar 4")
  tab.press_in("Bar 5", "enter")
  wait(1s)
  expect bars() == [2, 3, 4, 7]
}

test "a note struck just before the partner's is drawn before it" {
  tab = open_steady()
  tab.click("Play")
  wait(350ms)
  tab.press("k")
  expect dots(tab, ".stripe") == ["84,118", "96,118"]
}

test "a held key plays each offbeat until it's let go" {
  tab = open_steady()
  tab.key_down("g")
  tab.key_repeat("g")
  wait(1700ms)
  tab.key_up("g")
  wait(1200ms)
  expect heard() == [(0, 4), (400, 7), (800, 4), (1200, 1), (1600, 4), (2000, 2), (2800, 9)]
}

test "a bar that's held takes over from the held part, and hands back to it" {
  tab = open_steady()
  tab.key_down("space")
  tab.key_down("g")
  wait(900ms)
  tab.key_up("g")
  wait(800ms)
  expect bars() == [0, 4, 7, 4, 1, 8]
}

test "a hold ends when a touch is interrupted" {
  tab = open_steady()
  tab.finger_down("Your next note", 30.0, 30.0)
  wait(900ms)
  tab.cancel_touch()
  wait(1200ms)
  expect bars() == [0, 7, 1, 1, 2]
}

test "a hold ends when the mouse is let go somewhere else" {
  tab = open_steady()
  tab.hover("Bar 6")
  tab.pointer_down()
  tab.point_at(css("h1"), 5.0, 5.0)
  wait(900ms)
  tab.pointer_up()
  wait(1200ms)
  expect bars() == [5, 7, 5, 1, 2]
}

test "a note that sounds just after Pause is drawn before the one that ends the pause" {
  tab = open_steady()
  tab.click("Play")
  wait(350ms)
  tab.press("p")
  pause_ms = each(10, 1000)
  wait(Duration.from_ms(pause_ms))
  tab.press("l")
  wait(900ms)
  struck_at = max(0, pause_ms - 50)
  expect heard() == [(0, 7), (struck_at, 8), (struck_at + 800, 1)]
  expect dots(tab, ".stripe:nth-of-type(1)")[..2] == ["96,118", "96,85"]
}

test "a hold ends when the tab is hidden, since the key may be let go elsewhere" {
  tab = open_steady()
  tab.key_down("g")
  tab.hide()
  tab.show()
  tab.click("Play")
  wait(1300ms)
  expect bars() == [4, 7, 1]
}

test "a bar glows from when the partner strikes it, and not before" {
  tab = open_steady()
  tab.click("Play")
  wait(370ms)
  expect tab.count(css(".glow")) == 0
  wait(60ms)
  expect tab.texts(css(".log:has(.glow.partner)")) == ["K"]
  wait(400ms)
  expect tab.count(css(".glow")) == 0
}

test "a hold ends when she presses Command, since a Mac then never reports the key's release" {
  tab = open_steady()
  tab.key_down("g")
  wait(1s)
  tab.key_down("meta")
  wait(2s)
  expect tab.is_visible("Pause")
  expect tab.count(css(".stripe .dot.partner")) == 4 and tab.count(css(".stripe .dot.you")) == 2
}
