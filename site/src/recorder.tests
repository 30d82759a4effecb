import test_tabs { BrowserTab, css, open_tab, wait }
import ./helpers/fake_speaker { FakeSpeaker, heard }
import ./helpers/openers { open_playing }
import ./helpers/readers { speed }
import ./helpers/sessions { Step, end_run, open_session, take_step }
import ./helpers/take_steps {
  AlwaysInSight, hear_out, listed, play_three_taps, record_waterhole, sizes, wait_for_the_end,
}
import ./rules/playback { Pace }
import ./sound/speaker { Speaker }
import ./views/stage { Sight }

with test_tabs, Speaker = FakeSpeaker {}, Sight = AlwaysInSight {}

test "a take is listed with its notes and seconds, and the duet goes on" {
  set_time_limit(120s)
  tab = record_waterhole()
  expect listed(tab) == ["Take 1"] and sizes(tab) == ["48 notes, 14.1 seconds"]
  wait(600ms)
  expect heard().size == 50 and speed(tab) == "200"
}

test "R starts the music, and the page shows how long it has been recording" {
  tab = open_tab("/")
  tab.press("r")
  expect tab.is_visible("Pause") and tab.texts(css("[role=timer]")) == ["Recording, 0 s"]
  wait(2100ms)
  expect tab.texts(css("[role=timer]")) == ["Recording, 2 s"]
  tab.press("r")
  expect tab.is_visible("Pause") and tab.count(css("[role=timer]")) == 0
  expect sizes(tab) == ["3 notes, 1.6 seconds"]
}

type Ending = stop | pause | hide

test "a waiting note is in the take if any pause ends it, and not if she only stops it" {
  tab = play_three_taps()
  ending = each(Ending.all)
  match ending {
    :stop => tab.click("Stop recording")
    :pause => tab.click("Pause")
    :hide => {
      tab.hide()
      tab.show()
    }
  }

  expect tab.is_visible("Record") and heard().size == 6
  expect sizes(tab)
    == [if ending == :stop { "5 notes, 1.0 seconds" } else { "6 notes, 2.0 seconds" }]
}

test "a note that's waiting as she presses Record is in the take" {
  tab = open_tab("/")
  tab.click("Play")
  wait(1150ms)
  expect heard().size == 2
  tab.click("Record")
  wait(100ms)
  tab.click("Stop recording")
  expect sizes(tab) == ["1 note, 0.0 seconds"]
}

test "a take with no notes isn't kept" {
  tab = open_tab("/")
  tab.click("Record")
  wait(each(200ms, 350ms))
  tab.click("Stop recording")
  wait(1s)
  expect listed(tab).is_empty()
}

test "recording ends by itself after a minute, and the duet doesn't miss a note" {
  set_time_limit(180s)
  tab = open_playing(tune: "Waterhole", speed: 480, is_recording: true, frame_rate: 20)
  wait(59_950ms)
  expect tab.is_visible("Stop recording")
  wait(1s)
  expect tab.is_visible("Record") and sizes(tab) == ["477 notes, 59.5 seconds"]
  expect heard().map(note => note.0) == List.filled_by(486, i => 125 * i)

  bars = heard().map(note => note.1)
  tab.click("Double speed")
  played = hear_out(tab, "Take 1")
  expect played == List.filled_by(477, i => (125 * i / 2, bars[i])) and played[476].0 == 29_750
}

test "recording ends by itself at the thousandth note" {
  set_time_limit(300s)
  tab = open_tab("/")
  tab.set_frame_rate(10)
  tab.type("Speed", "120")
  tab.press("r")

  // With the partner's one note a second, that's 980 notes.
  for _ in 0..49 {
    for _ in 0..19 { tab.press("a") }

    wait(1s)
  }

  for _ in 0..19 { tab.press("a") }

  wait(100ms)
  expect tab.is_visible("Stop recording")
  for _ in 0..3 { tab.press("a") }

  wait(100ms)
  expect tab.is_visible("Pause") and sizes(tab) == ["1,000 notes, 49.1 seconds"]
}

type Steps = List<Step> where it.size <= 5

// She's brought forward throughout, so a note's gain says whose it is.
data Sounded { at: Int, bar: Int, gain: F64 }

fn given_after(count: Int) -> List<Sounded> {
  Speaker.strike.calls[count..].map(call => Sounded {
    at: call.args.at,
    bar: call.args.bar,
    gain: call.args.gain,
  })
}

// Returns the tab, paused, with all that it played and what a take of the steps should hold.
fn play_through(
  steps: Steps,
  lead_ms: u8,
  is_recorded: Bool,
) -> (BrowserTab, List<Sounded>, List<Sounded>) {
  opened = Clock.now()
  earlier = heard().size
  tab = open_session(browser: if is_recorded { "recorded" } else { "plain" })
  tab.click("You")
  wait(Duration.from_ms(300 + Int(lead_ms)))
  began = (Clock.now() - opened).ms()
  if is_recorded { tab.press("r") }
  wait(500ms)

  var until_pause: List<Sounded>? = none
  for step in steps {
    if until_pause is none and step.action is :pause_or_play | :leave_and_return {
      until_pause = given_after(earlier)
    }

    take_step(tab, step)
  }

  if is_recorded and until_pause is none { tab.press("r") }
  ended = (Clock.now() - opened).ms()
  wanted = until_pause else given_after(earlier).filter(note => note.at <= ended)
  wait(300ms)
  end_run(tab, opened)
  (tab, given_after(earlier), wanted.filter(note => note.at > began).sorted_by(note => note.at))
}

test "any session sounds the same when it's recorded, and its take plays back what sounded" (
  steps: Steps,
  lead_ms: u8,
  pace: Pace,
) {
  set_time_limit(120s)
  (_, plain, _) = play_through(steps, lead_ms, false)
  (tab, recorded, wanted) = play_through(steps, lead_ms, true)
  expect recorded == plain

  tab.reload()
  tab.set_frame_rate(25)
  tab.click("You")
  tab.click(pace.label)
  earlier = heard().size
  tab.click("Take 1")
  wait_for_the_end(tab)
  played = given_after(earlier)
  expect played.map(note => (note.bar, note.gain)) == wanted.map(note => (note.bar, note.gain))

  stretch = if pace == :half { 2.0 } else if pace == :double { 0.5 } else { 1.0 }
  for i, note in played {
    expect (F64(note.at - played[0].at) - stretch * F64(wanted[i].at - wanted[0].at)).abs() < 1.0
  }
}
