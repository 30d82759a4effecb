import ./notes { Bar }

fn by_partner(at: Int, bar: Bar = 7) -> Strike { Strike { at, bar, player: :partner } }

fn by_her(at: Int, bar: Bar = 0) -> Strike { Strike { at, bar, player: :you } }

fn recording_of(strikes: [Strike]) -> Recording {
  var made = Recording(0, [])
  for strike in strikes { made.add(strike) }

  made
}

fn times(made: Take?) -> List<Int> {
  kept = made else return []
  kept.strikes.map(strike => strike.at)
}

test "her chord goes in front of a waiting note, in the order that she struck it" {
  made = recording_of([by_partner(400), by_partner(1400, 1), by_her(1350, 2), by_her(1350, 0)])
  expect made.stop(2000)?.strikes
    == [by_partner(0), by_her(950, 2), by_her(950, 0), by_partner(1000, 1)]
}

test "a note that's waiting at the start is in the take, and one that has sounded isn't" {
  made = Recording(1000, [by_her(900), by_her(1000), by_partner(1050)])
  expect made.stop(2000)?.strikes == [by_partner(0)]
}

test "a note that's waiting at the end is in the take only if she pauses" {
  made = recording_of([by_partner(400), by_partner(1400)])
  expect times(made.stop(1399)) == [0] and times(made.stop(1400)) == [0, 1000]
  expect times(made.pause(1350)) == [0, 1000]
}

test "there's no take without a note" {
  expect recording_of([]).pause(200) is none
  expect recording_of([by_partner(400)]).stop(350) is none
}

test "the minute runs from when she began, however late that's noticed" {
  made = recording_of([by_partner(400), by_her(60_000), by_partner(60_001)])
  expect not made.is_full(59_999) and made.is_full(60_000)
  expect times(made.stop(60_500)) == [0, 59_600] and times(made.pause(60_500)) == [0, 59_600]
}

test "a pause just short of the minute includes the waiting note, if the take has room for it" {
  expect times(recording_of([by_her(30), by_partner(60_030)]).pause(59_950)) == [0, 60_000]
  expect times(recording_of([by_her(29), by_partner(60_030)]).pause(59_950)) == [0]
}

test "the thousandth note is the thousandth to sound" {
  var made = recording_of(List.filled_by(999, i => by_her(i)) + [by_partner(1090)])
  expect not made.is_full(1050) and made.is_full(1090)
  made.add(by_her(1050))
  expect made.is_full(1050)
  expect times(made.pause(1050))[998..] == [998, 1050]
}
