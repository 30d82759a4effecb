import random
import ./notes { Player }
import ./stripes
import ./tunes { Preset }

fn run(edit duet: Duet, ms: Int, hold: Hold = :nothing) {
  tune = Preset.waterhole.tune()
  for _ in 0..ms / 10 { duet.advance(10, tune, hold) }
}

fn played(duet: Duet, player: Player) -> List<(Int, Int)> {
  duet.woven.notes.filter(note => note.player == player).map(note => (note.at, Int(note.bar)))
}

test "the partner plays on, and doesn't speed up alone" {
  var duet = Duet()
  run(edit duet, 3000)
  expect played(duet, :partner) == [(400, 7), (1200, 1), (2000, 2), (2800, 9)]
  expect played(duet, :you).is_empty() and duet.speed == 150
}

test "a hold plays exactly on the offbeats" {
  var duet = Duet(is_speeding_up: false)
  run(edit duet, 2000, hold: :part)
  run(edit duet, 800, hold: :bar(5))
  expect played(duet, :you) == [(800, 1), (1600, 8), (2400, 5)]
  expect duet.speed == 150 and duet.streak == 3
}

test "a hold leaves alone a gap that she has struck in" {
  var duet = Duet()
  run(edit duet, 500)
  duet.strike(4)
  run(edit duet, 600, hold: :bar(4))
  expect played(duet, :you) == [(500, 4)]
}

test "only a note in the middle half of the gap raises the speed" {
  (at, timing) = each((590, Timing.early), (600, :in_the_gap), (1000, :in_the_gap), (1010, :late))
  var duet = Duet()
  run(edit duet, at)
  duet.strike(3)
  expect duet.timing == timing and played(duet, :you) == [(at, 3)]
  run(edit duet, 700)
  expect duet.speed == (if timing == :in_the_gap { 155 } else { 150 })
}

test "a gap counts once, and a missed one ends the streak" {
  var duet = Duet()
  duet.strike(0)
  duet.strike(5)

  // The next beat begins at 400, and at the new speed it ends at 1174.
  run(edit duet, 1170)
  expect duet.streak == 1 and duet.speed == 155
  run(edit duet, 10)
  expect duet.streak == 0 and duet.timing is none
}

test "the speed stops at the fastest, and old notes are forgotten" {
  var duet = Duet(speed: 520)
  run(edit duet, 8000, hold: :part)
  expect duet.speed == 540 and duet.woven.notes.size == 46
}

type Event = pass(u8) | strike(Bar) | set_speed(Speed)

test "whatever she does, the partner never skips or repeats a note" (
  events: List<Event>,
  hold: Hold,
) {
  tune = Preset.three_foals.tune()
  var duet = Duet(speed: fastest), count = 0
  for event in events {
    match event {
      :strike(bar) => duet.strike(bar)
      :set_speed(speed) => duet.speed = speed
      :pass(ms) => {
        id = duet.advance(ms, tune, hold)
        for note in duet.woven.notes.filter(note => note.id == id and note.player == :partner) {
          expect note.bar == tune.partner_bar(count) and note.at > duet.now
          count += 1
        }
      }
    }

    expect duet.beat.number + 1 <= count <= duet.beat.number + 2
  }
}

test "phantoms last through uneven timing and missed notes" {
  tune = each(Preset.waterhole, :tall_grass, :gallop).tune()
  var duet = Duet(speed: each(320, 420, 540), is_speeding_up: false), rng = random.new(each(0..3))
  var ids = Set<Int>()
  for number in 0..60 {
    while duet.beat.number < number { duet.advance(20, tune, :nothing) }
    aim = duet.beat.offbeat() + duet.beat.pulse_ms * rng.between(-40, 40) / 100
    while duet.now < aim { duet.advance(aim - duet.now, tune, :nothing) }
    if number % 7 != 6 { duet.strike(tune.your_bar(number)) }
    if number < 12 { continue }
    for stripe in stripes.sounding(stripes.gather(duet.woven), duet.now) { ids.add(stripe.id) }
  }

  expect ids.size == 2
}
