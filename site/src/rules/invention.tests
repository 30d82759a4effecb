import ./samples { taking_turns }
import ./stripes

test "each seed gives a different tune, with two phantoms when it's fast" {
  var seen = Set<Text>()
  for seed in 0..100 {
    tune = invent(seed) else panic("no tune for seed {seed}")
    seen.add(tune.digits())
    found = stripes.gather(taking_turns(tune.bars + tune.bars, 111))
    expect found.map(stripe => stripe.kind) == [:phantom, :phantom]
  }

  expect seen.size == 100
}
