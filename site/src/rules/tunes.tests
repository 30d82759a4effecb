import ./samples { taking_turns }
import ./stripes { Kind }

fn kinds(preset: Preset, gap_ms: Int) -> List<Kind> {
  bars = preset.tune().bars
  stripes.gather(taking_turns(bars + bars, gap_ms)).map(stripe => stripe.kind)
}

test "each preset is one line when it's slow, and all phantoms when it's fast" {
  for preset in Preset.all {
    expect kinds(preset, 400) == [:shared]
    expect kinds(preset, 120)
      == List.filled(if preset == :three_foals { 3 } else { 2 }, Kind.phantom)
  }
}

test "the players have alternate digits, and their parts repeat" {
  tune = Preset.waterhole.tune()
  expect [0, 1, 2, 12].map(beat => tune.partner_bar(beat)) == [7, 1, 2, 7]
  expect [-1, 0, 1, 13].map(beat => tune.your_bar(beat)) == [0, 1, 8, 8]
}

test "a tune is read back from its digits, and nothing else is read as one" {
  digits = Preset.gallop.digits
  expect Preset.gallop.tune().digits() == digits
  expect Tune.parse(each("", "123", "{digits}0", "00611728009118272271160x")) is none
}

test "any tune comes back from the digits in its link" (tune: Tune) {
  expect Tune.parse(tune.digits()) == tune
}
