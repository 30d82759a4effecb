import ./notes { Bar, Player }

fn partner(at: Int) -> Strike { Strike { at, bar: 7, player: :partner } }

fn you(at: Int, bar: Bar = 2) -> Strike { Strike { at, bar, player: :you } }

fn times(played: [Strike]) -> List<Int> { even_out(played).map(strike => strike.at) }

test "her note goes midway, however far off she was" {
  expect times([partner(0), you(each(0, 1, 499, 500, 999, 1000)), partner(1000)]) == [0, 500, 1000]
}

test "each gap has its own middle, and one that she missed stays empty" {
  expect times([partner(0), you(600), partner(1000), partner(1500), you(1510), partner(1721)])
    == [0, 500, 1000, 1500, 1610, 1721]
}

test "her notes before the partner's first and after the last stay where they are" {
  expect times([you(0), you(40), partner(300), partner(1300), you(1310), you(1900)])
    == [0, 40, 300, 1300, 1310, 1900]
  expect times([you(0), partner(300), you(400)]) == [0, 300, 400]
  expect times([you(0), you(70), you(400)]) == [0, 70, 400]
  expect times([]).is_empty()
}

test "several notes in one gap sound together, in played order" {
  expect even_out([partner(0), you(550, bar: 8), you(950, bar: 0), you(950), partner(1000)])
    == [partner(0), you(500, bar: 8), you(500, bar: 0), you(500), partner(1000)]
}

test "a note in the same millisecond as the partner's is in the gap that played order gives" {
  expect times([partner(0), partner(1000), you(1000), partner(2000)]) == [0, 1000, 1500, 2000]
  expect times([partner(0), you(1000), partner(1000), partner(2000)]) == [0, 500, 1000, 2000]
}

test "any take is evened out as if each note looked for the partner's on either side" (
  notes: List<(u8, Bar, Player)>,
) {
  var played = List<Strike>()
  for (gap, bar, player) in notes {
    played.push(Strike { at: (played.last()?.at else 0) + gap, bar, player })
  }

  evened = even_out(played)
  expect evened.size == played.size
  for i, strike in played {
    if strike.player == :you
        and played[..i].last_where(other => other.player == :partner) is some(left)
        and played[i..].first_where(other => other.player == :partner) is some(right) {
      expect evened[i] == Strike { ..strike, at: left.at + (right.at - left.at) / 2 }
    } else {
      expect evened[i] == strike
    }
  }
}
