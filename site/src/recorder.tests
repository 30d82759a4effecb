import test_tabs { css, open_tab, wait }
import ./listening { FakeSpeaker, heard }
import ./reading { speed }
import ./sound/speaker { Speaker }
import ./taking { hear_out, listed, play_three_taps, record_waterhole, sizes, start_recording }

with test_tabs, Speaker = FakeSpeaker {}

test "a take is listed with its notes and seconds, and the duet goes on" {
  set_time_limit(120s)
  tab = record_waterhole()
  expect listed(tab) == ["Take 1"] and sizes(tab) == ["48 notes, 14.1 seconds"]
  wait(600ms)
  expect heard().size == 50 and speed(tab) == "200"
}

test "R starts the music, and the page shows how long it has been recording" {
  tab = open_tab("/")
  tab.press("r")
  expect tab.is_visible("Pause") and tab.texts(css("[role=timer]")) == ["Recording, 0 s"]
  wait(2100ms)
  expect tab.texts(css("[role=timer]")) == ["Recording, 2 s"]
  tab.press("r")
  expect tab.is_visible("Pause") and tab.count(css("[role=timer]")) == 0
  expect sizes(tab) == ["3 notes, 1.6 seconds"]
}

type Ending = stop | pause | hide

test "a waiting note is in the take if any pause ends it, and not if she only stops it" {
  tab = play_three_taps()
  ending = each(Ending.all)
  match ending {
    :stop => tab.click("Stop recording")
    :pause => tab.click("Pause")
    :hide => {
      tab.hide()
      tab.show()
    }
  }

  expect tab.is_visible("Record") and heard().size == 6
  expect sizes(tab)
    == [if ending == :stop { "5 notes, 1.0 seconds" } else { "6 notes, 2.0 seconds" }]
}

test "a note that's waiting as she presses Record is in the take" {
  tab = open_tab("/")
  tab.click("Play")
  wait(1150ms)
  expect heard().size == 2
  tab.click("Record")
  wait(100ms)
  tab.click("Stop recording")
  expect sizes(tab) == ["1 note, 0.0 seconds"]
}

test "a take with no notes isn't kept" {
  tab = open_tab("/")
  tab.click("Record")
  wait(each(200ms, 350ms))
  tab.click("Stop recording")
  wait(1s)
  expect listed(tab).is_empty()
}

test "recording ends by itself after a minute, and the duet doesn't miss a note" {
  set_time_limit(180s)
  tab = start_recording("Waterhole", 480)
  wait(59_950ms)
  expect tab.is_visible("Stop recording")
  wait(1s)
  expect tab.is_visible("Record") and sizes(tab) == ["477 notes, 59.5 seconds"]
  expect heard().map(note => note.0) == List.filled_by(486, i => 125 * i)

  bars = heard().map(note => note.1)
  tab.click("Double speed")
  played = hear_out(tab, "Take 1")
  expect played == List.filled_by(477, i => (125 * i / 2, bars[i])) and played[476].0 == 29_750
}
