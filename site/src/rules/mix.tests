import ./samples { taking_turns }

fn levels(highlight: Highlight) -> List<Loudness> {
  balance(taking_turns([7, 1, 1, 8], 120).notes, highlight).map(sound => sound.loudness)
}

expect levels(:nothing) == [:even, :even, :even, :even]
expect levels(:stripe(1)) == [:behind, :forward, :forward, :behind]
expect levels(:player(:you)) == [:behind, :forward, :behind, :forward]
