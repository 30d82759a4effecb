import test_tabs { css, open_tab, wait }
import ./helpers/fake_speaker { FakeSpeaker, heard, heard_after }
import ./helpers/take_steps {
  AlwaysInSight, hear_out, link_to, listed, long_link, long_take, play_three_taps, record_tap,
  sizes, three_taps, wait_for_the_end,
}
import ./rules/notes { Strike }
import ./sound/speaker { Speaker }
import ./views/stage { Sight }

with test_tabs, Speaker = FakeSpeaker {}, Sight = AlwaysInSight {}

fn first_names(count: Int) -> List<Text> { List.filled_by(count, i => "Take {i + 1}") }

test "with 20 takes kept, Record only asks her to make room" {
  set_time_limit(120s)
  tab = open_tab("/")
  for _ in 0..20 { record_tap(tab, "a") }

  tab.reload()
  tab.click("Record")
  wait(1s)
  expect tab.has_text(css(".toast"), "Delete a take to make room.")
  expect tab.is_visible("Record") and tab.is_visible("Play") and Speaker.strike.calls.size == 20
  expect listed(tab) == first_names(20)

  // Undo brings a take back even if another has taken its room.
  tab.click("Delete Take 7")
  record_tap(tab, "a")
  tab.click("Undo")
  tab.press("r")
  expect listed(tab) == first_names(21) and tab.is_visible("Record")
}

test "a deleted take's number isn't used again, and Undo brings it back" {
  tab = open_tab("/")
  tab.click("Record")
  wait(200ms)
  tab.click("Stop recording")
  for key in ["a", "s"] { record_tap(tab, key) }

  tab.click("Delete Take 2")
  record_tap(tab, "d")
  expect listed(tab) == ["Take 1", "Take 3"]
  wait(9900ms)
  tab.click("Undo")
  tab.reload()
  expect listed(tab) == first_names(3)
  for bar, name in first_names(3) { expect hear_out(tab, name) == [(0, bar)] }
}

test "after ten seconds a deleted take is gone for good, and so is its number" {
  tab = open_tab("/")
  record_tap(tab, "a")
  tab.click("Delete Take 1")
  wait(10_500ms)
  expect not tab.is_visible("Undo")
  tab.reload()
  record_tap(tab, "a")
  expect listed(tab) == ["Take 2"]
}

test "each of two deletions can be undone" {
  tab = open_tab("/")
  for key in ["a", "s"] { record_tap(tab, key) }

  for name in first_names(2) { tab.click("Delete {name}") }

  expect tab.has_text(css(".toast:last-of-type"), "Deleted Take 1.")
  tab.click(css(".toast:last-of-type button", text: "Undo"))
  expect listed(tab) == ["Take 1"]
  tab.click("Undo")
  expect listed(tab) == first_names(2)
}

test "two tabs that record at the same time each keep their take" {
  tabs = [open_tab("/"), open_tab("/")]
  for key in ["r", "a", "p"] {
    for tab in tabs { tab.press(key) }
  }

  for tab in tabs[..] + [open_tab("/")] { expect listed(tab) == first_names(2) }
}

test "a take that's deleted in another tab is left in this one" {
  (tab, other) = (open_tab("/"), open_tab("/"))
  record_tap(tab, "a")
  tab.click("Take 1")
  expect tab.is_enabled("Back to playing")
  other.click("Delete Take 1")
  wait(1s)
  expect listed(tab).is_empty() and heard().size == 1 and tab.count(css("[role=timer]")) == 0
}

test "she's told if a take can't be saved, and has it until she leaves" {
  tab = open_tab("/")
  record_tap(tab, "a")
  tab.set_storage_full(true)
  record_tap(tab, "s")
  record_tap(tab, "d")
  expect tab.has_text(css("[role=alert]"), "couldn't be saved")
  wait(1m)
  expect listed(tab) == first_names(3) and hear_out(tab, "Take 2") == [(0, 1)]
  tab.reload()
  expect listed(tab) == first_names(1)
}

test "a take that couldn't be saved isn't lost when another tab saves one" {
  (tab, other) = (open_tab("/"), open_tab("/"))
  tab.set_storage_full(true)
  record_tap(tab, "a")
  tab.set_storage_full(false)
  record_tap(other, "s")
  expect listed(tab).size == 2
}

fn link_to_three_taps() -> Text {
  tab = play_three_taps()
  tab.click("Stop recording")
  tab.click("Pause")
  tab.click("Copy a link to Take 1")
  expect tab.texts(css(".toast > span")) == ["Copied a link to Take 1."]
  "/?{(tab.copied() else "").cut('?').1 else ""}"
}

test "a link opens as a shared take, which waits for Play and isn't kept" {
  link = link_to_three_taps()
  tab = open_tab("/", browser: "friend")
  record_tap(tab, "g")
  earlier = heard().size
  tab.visit(link)
  expect listed(tab) == ["Shared take", "Take 1"]
  expect tab.attribute("Shared take", "aria-pressed") == "true"
  for pace in ["Half speed", "As played"] { tab.click(pace) }

  wait(2s)
  expect heard().size == earlier and hear_out(tab, "Play") == three_taps

  tab.visit("/")
  expect listed(tab) == ["Take 1"] and hear_out(tab, "Take 1") == [(0, 4)]
  record_tap(tab, "g")
  expect listed(tab) == first_names(2)
}

test "a link that's cut short gets a warning, and the page opens as usual" {
  link = link_to_three_taps()
  tab = open_tab(link.first_bytes(link.size - each(1, 5, 6, 26, 27)), browser: "friend")
  expect tab.has_text(css(".toast[data-kind=warning]"), "couldn't be read")
  expect listed(tab).is_empty() and tab.is_visible("Start slowly")
  expect tab.attribute("Waterhole", "aria-pressed") == "true"
}

test "the longest link plays all of its 1,000 notes" {
  set_time_limit(180s)
  strikes =
    List.filled_by(1000, i => Strike { at: i * 60_000 / 999, bar: 7 * i % 10, player: :you })
  tab = open_tab(link_to(strikes))
  tab.set_frame_rate(10)
  tab.click("Double speed")
  expect hear_out(tab, "Play") == strikes.map(strike => (strike.at / 2, Int(strike.bar)))
}

test "a link can hold both a take and a tune, and the duet then plays that tune" {
  tab = open_tab("/?take=aaaahaccgsz&tune=911822918700711822716600")
  expect tab.texts(css(".tunes [aria-pressed=true]")) == ["Shared tune"]
  expect tab.texts(css(".coach")) == ["Paused. Press Play to hear Shared take."]
  expect listed(tab) == ["Shared take"] and sizes(tab) == ["2 notes, 0.6 seconds"]
  expect tab.texts(css(".takes li button")).size == 2 and not tab.is_visible("Delete Shared take")
  expect tab.is_visible("Play Shared take")

  tab.click("Back to playing")
  expect not tab.is_visible("Play Shared take") and listed(tab) == ["Shared take"]
  tab.click("Play")
  wait(500ms)
  expect heard() == [(0, 9)] and tab.count(css(".stripe .dot.partner")) == 1
}

test "a shared take doesn't count toward the 20, and plays on if Record is refused" {
  set_time_limit(120s)
  tab = open_tab("/")
  for _ in 0..19 { record_tap(tab, "a") }

  tab.visit(long_link())
  record_tap(tab, "a")
  expect listed(tab) == ["Shared take"] + first_names(20)

  earlier = heard().size
  tab.click("Shared take")
  wait(1s)
  tab.press("r")
  expect tab.texts(css(".toast > span")) == ["Delete a take to make room."]
  wait_for_the_end(tab)
  expect heard_after(earlier) == long_take()
}
