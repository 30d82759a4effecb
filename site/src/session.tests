// Listening back to a take, and leaving it.
import sim { always }
import test_tabs { BrowserTab, css, open_tab, wait }
import ./helpers/fake_speaker {
  FakeSpeaker, behind_gain, even_gain, forward_gain, has_forward, heard, heard_after, latest_gains,
}
import ./helpers/openers { open_playing }
import ./helpers/readers { dots_by_stripe, score, speed, stripe_names }
import ./helpers/take_steps {
  AlwaysInSight, hear_out, long_link, long_take, play_three_taps, record_waterhole, sizes,
  three_taps, wait_for_the_end,
}
import ./sound/speaker { Speaker }
import ./views/stage { Sight }

with test_tabs, Speaker = FakeSpeaker {}, Sight = AlwaysInSight {}

const waterhole = [7, 1, 1, 8, 2, 2, 9, 1, 8, 7, 0, 0, 7, 1, 1, 8, 2, 2, 7, 1, 6, 6, 0, 0]

fn two_rounds(gap_ms: Int) -> List<(Int, Int)> {
  List.filled_by(48, i => (gap_ms * i, waterhole[i % 24]))
}

fn record_three_taps() -> BrowserTab {
  tab = play_three_taps()
  tab.click("Stop recording")
  tab
}

fn badge(tab: BrowserTab) -> List<Text> { tab.texts(css("[role=timer]")) }

fn notes_on_hide(tab: BrowserTab) -> Int { tab.count(css(".stripe .dot")) }

test "a take that's one stripe as played has two phantoms at double speed" {
  set_time_limit(180s)
  tab = record_waterhole()
  is_one_stripe = css(".stripe:nth-of-type(2), .phantom")
  always(
    () => tab.count(is_one_stripe) == 0,
    () => { expect hear_out(tab, "Take 1") == two_rounds(300) },
  )
  expect stripe_names(tab) == ["Single stripe"]

  earlier = heard().size
  tab.click("Double speed")
  wait(2300ms)
  always(() => tab.count(css(".choice .phantom")) == 2, () => wait_for_the_end(tab))
  expect heard_after(earlier) == two_rounds(150)

  tab.click("Half speed")
  always(() => tab.count(is_one_stripe) == 0, () => wait_for_the_end(tab))
  expect heard_after(earlier + 48) == two_rounds(600)
  expect speed(tab) == "200" and score(tab) == "711822918700711822716600"
}

test "her taps come back in order and by the right player, at each pace" {
  tab = record_three_taps()
  tab.click("You")
  expect hear_out(tab, "Take 1") == three_taps
  expect Speaker.strike.calls[6..].map(call => call.args.gain)
    == [behind_gain, forward_gain, forward_gain, forward_gain, behind_gain]
  expect hear_out(tab, "Half speed") == [(0, 7), (1100, 8), (1900, 0), (1900, 2), (2000, 1)]
  expect hear_out(tab, "Double speed") == [(0, 7), (275, 8), (475, 0), (475, 2), (500, 1)]
  expect hear_out(tab, "As played") == three_taps
  expect hear_out(tab, "Play") == three_taps and notes_on_hide(tab) == 5
}

test "pausing, or choosing a take, ends a recording with the note that still sounds" {
  tab = play_three_taps()
  tab.click("Pause")
  expect hear_out(tab, "Take 1") == three_taps + [(2000, 2)]

  tab.click("Record")
  wait(450ms)
  tab.click("Take 1")
  expect sizes(tab)[1] == "1 note, 0.0 seconds"
}

test "a take starts on an empty hide within half a second, and shows how far along it is" {
  tab = record_three_taps()
  expect tab.count(css(".cues .dot")) > 0 and tab.has_text(css(".coach"), "Raise the speed")
  tab.click("Take 1")
  expect notes_on_hide(tab) == 0 and badge(tab) == ["Take 1, 0.0 of 1.0 s"]
  wait(700ms)
  expect Speaker.strike.calls[6].args.at - Speaker.strike.calls[0].args.at == 2350 + 300 - 400
  expect badge(tab) == ["Take 1, 0.4 of 1.0 s"]
    and tab.attribute("Take 1", "aria-pressed") == "true"
  expect tab.count(css(".cues .dot")) == 0 and tab.has_text(css(".coach"), "No phantom just now")
  wait_for_the_end(tab)
  expect badge(tab) == ["Take 1, 1.0 of 1.0 s"] and tab.has_text(css(".coach"), "Press Play")
  expect dots_by_stripe(tab).flat_map(dots => dots).sorted()
    == ["0,118", "132,85", "228,283", "228,349", "240,316"]
}

test "Play my part for me doesn't start a take that's paused" {
  tab = record_three_taps()
  tab.click("Take 1")
  tab.click("Pause")
  tab.click("Play my part for me")
  wait(1s)
  expect heard().size == 6
}

test "each way of leaving a take returns to the duet, paused where it was, with an empty hide" {
  tab = record_three_taps()
  tab.click("Take 1")
  wait(600ms)
  expect notes_on_hide(tab) == 1
  way = each("Back to playing", "Waterhole", "Invent a tune", "Delete Take 1")
  tab.click(way)
  wait(2s)
  expect notes_on_hide(tab) == 0 and badge(tab).is_empty() and heard().size == 7

  tab.click("Play")
  wait(600ms)
  expect heard_after(7) == [(0, tab.value("Partner's note 4").to_int() else -1)]
}

test "Record leaves a take, and records just the duet" {
  tab = record_three_taps()
  tab.click("Take 1")
  wait(800ms)
  tab.press("r")

  // The take's second note was waiting, and doesn't sound.
  expect heard().size == 8
  expect Speaker.withdraw.calls.map(call => call.args.id) == [Speaker.strike.calls[7].args.id]
  wait(1600ms)
  tab.press("r")
  expect hear_out(tab, "Take 2") == [(0, 9), (1000, 8)]
}

test "listening changes no tune or speed, and a bar that she strikes brings her partner back" {
  set_time_limit(180s)
  tab = record_waterhole()
  tab.click("Pause")
  for target in ["Gallop", "Write the bars I strike into my part", "Speed up as I play"] {
    tab.click(target)
  }

  expect hear_out(tab, "Take 1") == two_rounds(300)
  expect speed(tab) == "200" and score(tab) == "006117280091182722711607"

  tab.click("Play")
  wait(3s)
  earlier = heard().size
  tab.press("d")
  expect notes_on_hide(tab) == 1 and tab.count(css(".stripe .dot.you")) == 1
  wait(950ms)
  expect heard_after(earlier)[..3] == [(0, 2), (300, 0), (592, 0)]
  expect sizes(tab) == ["48 notes, 14.1 seconds"]
}

test "phantoms come forward in a take as in the duet, and a pause loses no note" {
  set_time_limit(180s)
  tab = open_playing(tune: "Three foals", speed: 480, is_recording: true, frame_rate: 20)
  wait(3s)
  tab.click("High phantom")
  wait(6950ms)
  tab.click("Stop recording")
  expect sizes(tab) == ["77 notes, 9.5 seconds"]

  bars = heard().map(note => note.1)
  tab.press("escape")
  tab.click("Take 1")
  wait(3s)
  expect stripe_names(tab) == ["High phantom", "Middle phantom", "Low phantom"]
  expect latest_gains(heard().size - bars.size).all(((_, gain)) => gain == even_gain)

  tab.click("Low phantom")
  before_choice = heard().size
  wait(2s)
  tab.click("Pause")
  before_pause = heard().size - bars.size
  wait(10s)
  expect heard().size - bars.size == before_pause
  _ = hear_out(tab, "Play")
  expect has_forward(heard().size - before_choice, bar => bar <= 1)

  played = heard_after(bars.size)
  expect played.map(note => note.1) == bars[..77]
  for i in 1..77 {
    expect (played[i].0 - played[i - 1].0 == 125) == (i != before_pause)
  }
}

test "a highlight carries over from the duet to a take, and back" {
  set_time_limit(120s)
  tab = open_playing(tune: "Waterhole", speed: 480, is_recording: true, frame_rate: 20)
  wait(2s)
  tab.click("High phantom")
  tab.click("Stop recording")
  _ = hear_out(tab, "Take 1")
  expect has_forward(8, bar => bar > 4)

  tab.click("Low phantom")
  tab.click("Back to playing")
  tab.click("Play")
  wait(2s)
  expect has_forward(8, bar => bar <= 4)
}

test "choosing the pace that's set already doesn't start a take over, playing or paused" {
  tab = open_tab(long_link())
  tab.click("Play Shared take")
  wait(2s)
  tab.click("As played")
  wait(1s)
  expect heard() == long_take()[..6]

  tab.click("Pause")
  expect badge(tab) == ["Shared take, 2.7 of 9.5 s"]
  tab.click("As played")
  wait(2s)
  expect badge(tab) == ["Shared take, 2.7 of 9.5 s"] and heard().size == 6
  expect tab.texts(css(".transport .primary")) == ["Play"]
}

test "the pad says that it ends a take, and a tap on it begins the duet" {
  tab = open_tab(long_link())
  expect tab.texts(css(".timing")) == ["A tap ends the take"] and tab.count(css(".suggested")) == 0
  expect badge(tab) == ["Shared take, 0.0 of 9.5 s"]
  tab.click("Your next note")
  expect badge(tab).is_empty()
  wait(350ms)
  expect heard() == [(0, 0), (400, 7)]
  expect tab.texts(css(".timing")) == ["In the gap"] and tab.count(css(".suggested")) == 1
}
