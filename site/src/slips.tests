// Keeping hold of a melody while she misses notes, and its stripe breaks up or ends.
import random
import test_tabs { BrowserTab, css, wait }
import ./helpers/fake_speaker {
  FakeSpeaker, behind_gain, even_gain, forward_gain, has_forward, heard, latest_gains,
}
import ./helpers/openers { open_playing }
import ./helpers/readers { dot_bars, forward_names, stripe_names }
import ./helpers/sessions { Step, take_step }
import ./rules/tunes { Preset }
import ./sound/speaker { Speaker }

with test_tabs, Speaker = FakeSpeaker {}

const her_part_switch = "Play my part for me"

fn leave_out_her_part(tab: BrowserTab, time: Duration) {
  tab.click(her_part_switch)
  wait(time)
  tab.click(her_part_switch)
}

test "the phantom that she chose is still forward after she misses a note" {
  set_time_limit(180s)
  (name, bars) = each(("High", [8, 9]), ("Middle", [4, 5]), ("Low", [0, 1]))
  tab = open_playing(tune: "Three foals", speed: 420, frame_rate: 20)
  wait(6s)
  tab.click("{name} phantom")

  // Her fifth note of the next round is due at 8494 ms.
  wait(2250ms)
  leave_out_her_part(tab, 250ms)
  for time in [4s, 10s] {
    wait(time)
    expect forward_names(tab) == ["{name} phantom"]
    expect has_forward(24, bar => bars.has(bar))
  }

  // Every other note has come, on its own bar and at its own time.
  tune = [8, 4, 0, 9, 5, 1, 8, 0, 4, 9, 1, 5, 8, 4, 0, 9, 4, 1, 8, 5, 0, 4, 1, 9]
  due = List.filled_by(157, i => (142 * i, tune[i % 24]))
  expect heard() == due[..57] + due[58..]
}

test "a highlight waits on her partner's stripe while she rests, and then comes back to hers" {
  tab = open_playing(address: "/?tune=090909090909090909090909")
  wait(2s)
  expect tab.texts(css(".about")) == ["You alone", "Your partner alone"]
  tab.click("High stripe")
  tab.click(her_part_switch)
  wait(3s)
  expect tab.texts(css(".about")) == ["Your partner alone"]
  expect forward_names(tab) == ["Single stripe"]
    and latest_gains(2) == [(0, forward_gain), (0, forward_gain)]

  tab.click(her_part_switch)
  wait(1s)
  expect stripe_names(tab) == ["High stripe", "Low stripe"]
  expect forward_names(tab) == ["High stripe"]
  expect has_forward(4, bar => bar == 9)

  if each(true, false) { tab.click("High stripe") } else { tab.press("escape") }
  expect forward_names(tab).is_empty() and latest_gains(4).all(((_, gain)) => gain == even_gain)
}

test "a highlight that has passed to another stripe only leaves it for a nearer one" {
  (key, forward) = each(("l", "Low stripe"), ("k", "High stripe"))
  tab = open_playing(address: "/?tune=040404040404040404040404")
  wait(2s)
  tab.click("High stripe")
  tab.click(her_part_switch)
  wait(3s)

  // Her partner is four bars below what she chose. L is four above it, and K is three.
  tab.press(key)
  expect stripe_names(tab) == ["High stripe", "Low stripe"] and forward_names(tab) == [forward]
}

// Each phantom of each tune, with its place in the list and the bars that it keeps to.
table Melody  | tune: Preset | place: Int | lowest: Int | highest: Int {
  high_foal   | :three_foals | 1          | 8           | 9
  middle_foal | :three_foals | 2          | 4           | 5
  low_foal    | :three_foals | 3          | 0           | 1
  high_water  | :waterhole   | 1          | 6           | 9
  low_water   | :waterhole   | 2          | 0           | 2
  high_grass  | :tall_grass  | 1          | 6           | 9
  low_grass   | :tall_grass  | 2          | 0           | 2
  high_gallop | :gallop      | 1          | 6           | 9
  low_gallop  | :gallop      | 2          | 0           | 2
}

// The time and the bar of each of a stripe's last five notes on the hide.
fn last_drawn(tab: BrowserTab, stripe: Str) -> List<(F64, Int)> {
  drawn = dot_bars(tab, stripe)
  drawn[max(0, drawn.size - 5)..]
}

fn pitch_of(drawn: [(F64, Int)]) -> Int { 10 * drawn.sum(note => note.1) / drawn.size }

fn expect_nearest_is_forward(tab: BrowserTab, pitch: Int) {
  expect tab.count(css(".stripe.forward")) == 1 and tab.count(css(".forward.sounding")) == 1
  forward = last_drawn(tab, ".stripe.forward")
  var latest = forward.map(((x, bar)) => (x, (bar, forward_gain)))
  for place in 1..=tab.count(css(".stripe")) {
    other = last_drawn(tab, ".stripe.sounding.behind:nth-of-type({place})")
    if other.is_empty() { continue }
    expect (pitch_of(forward) - pitch).abs() <= (pitch_of(other) - pitch).abs()
    latest.extend(other.map(((x, bar)) => (x, (bar, behind_gain))))
  }

  // The sound, the list and the advice are about that same stripe.
  latest.sort_with((a, b) => a.0 < b.0)
  expect latest_gains(2).has(latest[latest.size - 1].1)
  expect tab.texts(css(".choice[aria-pressed=true] .tally")) == [
    "{tab.count(css(".forward .dot.partner"))} partner's",
    "{tab.count(css(".forward .dot.you"))} yours",
  ]

  is_phantom = forward_names(tab).join("").contains("phantom")
  expect tab.has_text(css(".coach"), if is_phantom { "Neither of you" } else { "is louder now" })
}

test "however she slips, the nearest stripe is forward, and soon that's her melody again" {
  set_time_limit(180s)
  melody = each(Melody.all)
  var rng = random.new(Int(melody))
  speed = rng.between(420, 540) / 5 * 5
  beat = 2m / speed
  tab = open_playing(tune: melody.tune.title, speed: speed, frame_rate: 20)
  wait(3s)
  tab.press("{melody.place}")
  pitch = pitch_of(last_drawn(tab, ".stripe.forward"))
  for _ in 0..5 {
    wait(beat * rng.between(1, 3))
    if rng.chance(0.5) {
      leave_out_her_part(tab, beat * rng.between(1, 6))
    } else {
      take_step(tab, Step { action: :tap(:bar(rng.below(10))), then_wait_ms: 0 })
    }

    expect_nearest_is_forward(tab, pitch)
  }

  wait(4s)
  expect_nearest_is_forward(tab, pitch)
  for (bar, gain) in latest_gains(8) {
    expect (bar, gain)
      == (bar, if melody.lowest <= bar <= melody.highest { forward_gain } else { behind_gain })
  }
}
