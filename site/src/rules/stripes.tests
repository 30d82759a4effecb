import ./notes { Bar, Strike }
import ./samples { taking_turns }

fn kinds(bars: [Bar], gap_ms: Int) -> List<Kind> {
  gather(taking_turns(bars, gap_ms)).map(stripe => stripe.kind)
}

test "silence has no stripes" { expect gather(Weave()).is_empty() }

test "fast interlocking parts make a high and a low phantom" {
  found = gather(taking_turns([1, 7, 1, 2, 8, 2, 1, 9, 0, 0, 8], 120))
  expect found.map(stripe => stripe.kind) == [:phantom, :phantom]
  expect found[0].notes.map(note => note.bar) == [1, 1, 2, 2, 1, 0, 0]
  expect found[1].notes.map(note => note.bar) == [7, 8, 9, 8]
  expect found[0].notes_by(:partner) == 4 and found[0].notes_by(:you) == 3
}

test "the same notes played slowly hide nothing" {
  expect kinds([1, 7, 1, 2, 8, 2, 1, 9, 0, 0, 8], 400) == [:shared]
}

test "players who keep to their own ends of the xylophone make no phantom" {
  expect kinds([0, 8, 1, 9, 0, 8, 1, 9], 120) == [:solo(:partner), :solo(:you)]
}

test "three notes are too few to be a phantom" {
  expect kinds([1, 7, 1, 2, 8, 2, 1, 9], 120) == [:phantom, :shared]
}

test "two stray notes don't turn the rest into a phantom" {
  expect kinds([1, 7, 1, 2, 8, 2, 1], 120) == [:shared, :shared]
}

// The kind of a stripe on one bar, with a `p` for each of the partner's notes and a `y` for hers.
// If it stands apart, three notes follow at the other end of the xylophone.
fn kind_played_by(players: Str, stands_apart: Bool) -> Kind {
  var woven = Weave()
  for letter in players.bytes {
    woven.add(Strike { at: 0, bar: 0, player: if letter == 'p' { :partner } else { :you } })
  }

  for _ in 0..if stands_apart { 3 } else { 0 } { woven.add(Strike { at: 0, bar: 9, player: :you }) }

  gather(woven)[0].kind
}

test kind_played_by {
  "ppy", true              => :shared
  "pppy", true             => :mostly(:partner)
  "pppy", false            => :mostly(:partner)
  "pyyy", true             => :mostly(:you)
  "ppyy", true             => :phantom
  "ppyy", false            => :shared
  "yypppppp", true         => :phantom
  "yyppppppp", true        => :mostly(:partner)
  "ypppppppp", true        => :mostly(:partner)
  "pppppppppyyyyyyy", true => :mostly(:you)
}

test "stripes are listed from the highest, until they fall silent" {
  found = gather(taking_turns([1, 8], 100))
  expect sounding(found, 1600).map(stripe => stripe.pitch()) == [80, 10]
  expect sounding(found, 1601).map(stripe => stripe.pitch()) == [80]
  expect sounding(found, 1701).is_empty()
}
