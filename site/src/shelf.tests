import test_tabs { css, open_tab, wait }
import ./listening { FakeSpeaker }
import ./sound/speaker { Speaker }
import ./taking { listed, record_tap }

with test_tabs, Speaker = FakeSpeaker {}

fn first_names(count: Int) -> List<Text> { List.filled_by(count, i => "Take {i + 1}") }

test "with 20 takes kept, Record only asks her to make room" {
  set_time_limit(120s)
  tab = open_tab("/")
  for _ in 0..20 { record_tap(tab, "a") }

  tab.reload()
  tab.click("Record")
  wait(1s)
  expect tab.has_text(css(".toast"), "Delete a take to make room.")
  expect tab.is_visible("Record") and tab.is_visible("Play") and Speaker.strike.calls.size == 20
  expect listed(tab) == first_names(20)
}

test "two tabs that record at the same time each keep their take" {
  tabs = [open_tab("/"), open_tab("/")]
  for key in ["r", "a", "p"] {
    for tab in tabs { tab.press(key) }
  }

  for tab in tabs[..] + [open_tab("/")] { expect listed(tab) == first_names(2) }
}

test "she's told if a take can't be saved, and has it until she leaves" {
  tab = open_tab("/")
  record_tap(tab, "a")
  tab.set_storage_full(true)
  record_tap(tab, "s")
  record_tap(tab, "d")
  expect tab.has_text(css("[role=alert]"), "couldn't be saved")
  wait(1m)
  expect listed(tab) == first_names(3)
  tab.reload()
  expect listed(tab) == first_names(1)
}

test "a take that couldn't be saved isn't lost when another tab saves one" {
  (tab, other) = (open_tab("/"), open_tab("/"))
  tab.set_storage_full(true)
  record_tap(tab, "a")
  tab.set_storage_full(false)
  record_tap(other, "s")
  expect listed(tab).size == 2
}
