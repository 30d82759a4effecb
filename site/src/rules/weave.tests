import ./notes { Bar }
import ./samples { taking_turns }

fn stripes_of(bars: [Bar], gap_ms: Int) -> List<Int> {
  taking_turns(bars, gap_ms).notes.map(note => note.stripe)
}

test "slow leaps are one stripe, and the same leaps played fast are two" {
  expect stripes_of([7, 1, 1, 8, 2, 2, 9], 400) == [0, 0, 0, 0, 0, 0, 0]
  expect stripes_of([7, 1, 1, 8, 2, 2, 9], 150) == [0, 1, 1, 0, 1, 1, 0]
}

test "small steps stay in one stripe at any speed" {
  expect stripes_of([0, 2, 4, 5, 7, 9], each(0, 50, 400)) == [0, 0, 0, 0, 0, 0]
}

test "a leap of five bars needs 190 ms" {
  expect stripes_of([1, 6], 190) == [0, 0]
  expect stripes_of([1, 6], 189) == [0, 1]
}

test "a note that's midway between two stripes joins the one that sounded last" {
  expect stripes_of([2, 6, 4], 100) == [0, 1, 1]
}

test "a long silence ends a stripe" {
  expect stripes_of([3, 3], 1600) == [0, 0]
  expect stripes_of([3, 3], 1601) == [0, 1]
}

test "a note that arrives late takes its place, and the next one is sorted again" {
  var woven = Weave()
  woven.add(Strike { at: 0, bar: 0, player: :partner })
  woven.add(Strike { at: 100, bar: 4, player: :partner })
  expect woven.notes.map(note => note.stripe) == [0, 1]
  woven.add(Strike { at: 50, bar: 2, player: :you })
  expect woven.notes.map(note => (note.at, note.stripe)) == [(0, 0), (50, 0), (100, 0)]
}
