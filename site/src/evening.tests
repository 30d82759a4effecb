// Listening back with her timing evened out.
import test_tabs { BrowserTab, css, open_tab, wait }
import ./helpers/fake_speaker { FakeSpeaker, heard, heard_after }
import ./helpers/readers { dots_by_stripe, is_on }
import ./helpers/sessions { Step, end_run, open_session, take_step }
import ./helpers/take_steps { AlwaysInSight, hear_out, link_to, record_tap, wait_for_the_end }
import ./rules/notes { Strike }
import ./sound/speaker { Speaker }
import ./views/stage { Sight }

with test_tabs, Speaker = FakeSpeaker {}, Sight = AlwaysInSight {}

const switch = "Even out my timing"

// Each press is timed from pressing Record.
fn record(presses: [(Int, Str)], stop_ms: Int) -> BrowserTab {
  tab = open_tab("/")
  tab.type("Speed", "120")
  tab.click("Record")
  var now = 0
  for (at, key) in presses {
    wait(Duration.from_ms(at - now))
    tab.press(key)
    now = at
  }

  wait(Duration.from_ms(stop_ms - now))
  tab.click("Stop recording")
  tab
}

fn record_limp() -> BrowserTab { record([(1000, "l"), (1820, "a")], 2600) }

const limp: List<(Int, Int)> = [(0, 7), (600, 8), (1000, 1), (1420, 0), (2000, 2)]

fn evenly(gap_ms: Int) -> List<(Int, Int)> { List.filled_by(5, i => (gap_ms * i, limp[i].1)) }

// Where the hide's dots are from left to right, in which a second is 240.
fn places(tab: BrowserTab) -> List<Text> { dots_by_stripe(tab).flat_map(dots => dots).sorted() }

test "with the switch on, her notes sound and are drawn midway, at each pace" {
  set_time_limit(120s)
  tab = record_limp()
  expect not is_on(tab, switch) and hear_out(tab, "Take 1") == limp
  expect places(tab) == ["0,118", "144,85", "240,316", "340.8,349", "480,283"]
  expect hear_out(tab, switch) == evenly(500) and is_on(tab, switch)
  expect places(tab) == ["0,118", "120,85", "240,316", "360,349", "480,283"]
  expect hear_out(tab, "Half speed") == evenly(1000)
  expect hear_out(tab, "Double speed") == evenly(250)
  expect hear_out(tab, "Play") == evenly(250)
  expect hear_out(tab, switch) == [(0, 7), (300, 8), (500, 1), (710, 0), (1000, 2)]
}

test "a gap that she missed stays empty, and her note after the partner's last stays put" {
  tab = record([(700, "d"), (3000, "s")], 3200)
  tab.click(switch)
  expect hear_out(tab, "Take 1") == [(0, 7), (500, 2), (1000, 1), (2000, 2), (2600, 1)]
}

test "her note before the partner's first stays put" {
  tab = record([(100, "f"), (1050, "g")], 1500)
  tab.click(switch)
  expect hear_out(tab, "Take 1") == [(0, 3), (300, 7), (800, 4), (1300, 1)]
}

test "each gap has its own middle when the speed changes during a take" {
  tab = open_tab("/")
  tab.type("Speed", "120")
  tab.click("Record")
  wait(600ms)
  tab.type("Speed", "240")
  wait(400ms)
  tab.press("l")
  wait(700ms)
  tab.press("a")
  wait(300ms)
  tab.click("Stop recording")
  expect hear_out(tab, "Take 1") == [(0, 7), (600, 8), (1000, 1), (1300, 0), (1500, 2)]
  expect hear_out(tab, switch) == [(0, 7), (500, 8), (1000, 1), (1250, 0), (1500, 2)]
}

test "flipping it starts the take over, and it stays on until she leaves the page" {
  set_time_limit(120s)
  tab = record_limp()
  tab.click("Take 1")
  wait(1400ms)
  expect heard_after(5) == limp[..3]
  expect hear_out(tab, switch) == evenly(500)

  // The partner's note comes at 500 ms, and the offbeat at 1,000.
  tab.click("Back to playing")
  earlier = heard().size
  tab.click("Play")
  wait(1100ms)
  tab.press("d")
  wait(500ms)
  expect heard_after(earlier) == [(0, 9), (600, 2), (1000, 8)]

  expect hear_out(tab, "Take 1") == evenly(500) and is_on(tab, switch)
  record_tap(tab, "a")
  expect hear_out(tab, "Take 2") == [(0, 0)] and is_on(tab, switch)
  tab.reload()
  expect not is_on(tab, switch) and hear_out(tab, "Take 1") == limp
}

test "flipping it starts a paused take over, and a note that was waiting never sounds" {
  tab = record_limp()
  tab.click("Take 1")
  wait(850ms)
  expect heard_after(5) == limp[..2]
  is_paused = each(true, false)
  if is_paused { tab.click("Pause") }
  expect hear_out(tab, switch) == evenly(500)

  // As ever, a pause lets the waiting note sound.
  expect Speaker.withdraw.calls.map(call => call.args.id)
    == (if is_paused { [] } else { [Speaker.strike.calls[6].args.id] })
}

test "a shared take stays silent when it's flipped, and a link holds the take as it was played" {
  set_time_limit(120s)
  hers = record_limp()
  hers.click("Pause")
  if each(false, true) { hers.click(switch) }
  hers.click("Copy a link to Take 1")
  earlier = heard().size
  tab = open_tab("/?{(hers.copied() else "").cut('?').1 else ""}", browser: "friend")
  tab.click(switch)
  wait(3s)
  expect heard().size == earlier and hear_out(tab, "Play") == evenly(500)
  expect hear_out(tab, switch) == limp
}

test "the longest link is evened out from end to end" {
  set_time_limit(180s)
  strikes = List.filled_by(1000, i => {
    if i % 2 == 0 {
      return Strike { at: 60 * i, bar: 7 * i % 10, player: :partner }
    }

    Strike { at: 60 * i - 60 + 37 * i % 121, bar: 7 * i % 10, player: :you }
  })

  tab = open_tab(link_to(strikes))
  tab.set_frame_rate(10)
  for target in ["Double speed", switch] { tab.click(target) }

  expect hear_out(tab, "Play")
    == List.filled_by(999, i => (30 * i, 7 * i % 10)) + [(strikes[999].at / 2, 3)]
}

test "the stripes are sorted from her notes as they're now heard" {
  set_time_limit(120s)

  // Her note is too close behind the partner's for the ear to follow so wide a leap.
  tab = record([(450, "a")], 1500)
  _ = hear_out(tab, "Take 1")
  expect dots_by_stripe(tab) == [["0,118"], ["12,349", "240,316"]]
  tab.click(switch)
  wait_for_the_end(tab)
  expect dots_by_stripe(tab) == [["0,118", "120,349", "240,316"]]
}

test "flipping it while she records doesn't end the take or change it" {
  tab = open_tab("/")
  record_tap(tab, "a")
  tab.reload()
  tab.type("Speed", "120")
  tab.click("Record")
  tab.click(switch)
  wait(1s)
  tab.press("l")
  wait(820ms)
  tab.press("a")
  tab.click(switch)
  wait(780ms)
  tab.click("Stop recording")
  expect heard_after(1) == limp and hear_out(tab, "Take 2") == limp
}

type Steps = List<(Step, Bool)> where it.size <= 5

fn play_through(steps: Steps, does_flip: Bool) -> List<(Int, Int)> {
  opened = Clock.now()
  earlier = heard().size
  tab = open_session(browser: if does_flip { "flipped" } else { "plain" })

  // The switch only shows once there's a take.
  record_tap(tab, "a")
  if does_flip { tab.click(switch) }
  tab.press("p")
  wait(500ms)
  for (step, is_flipped) in steps {
    if does_flip and is_flipped { tab.click(switch) }
    take_step(tab, step)
  }

  wait(300ms)
  end_run(tab, opened)
  heard_after(earlier)
}

test "any duet sounds the same however the switch is flipped" (steps: Steps) {
  set_time_limit(120s)
  expect play_through(steps, true) == play_through(steps, false)
}
