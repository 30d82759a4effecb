// Helpers for the tests of the rules.
import ./notes { Bar, Strike }
import ./weave { Weave }

// The partner plays the first bar, and then the two players take turns.
pub fn taking_turns(bars: [Bar], gap_ms: Int) -> Weave {
  var woven = Weave()
  for i, bar in bars {
    woven.add(Strike { at: i * gap_ms, bar, player: if i % 2 == 0 { :partner } else { :you } })
  }

  woven
}
