import ./duet { Duet, Hold, Speed }
import ./notes { Bar }
import ./samples { taking_turns }
import ./stripes
import ./tunes { Preset }

// The bars are struck at once, and are far enough apart that each begins a stripe. Its id is its
// place among them.
fn listing(bars: [Bar]) -> List<Stripe> {
  stripes.sounding(stripes.gather(taking_turns(bars, 0)), 0)
}

expect Pick.melody(40, 1).highlight(listing([0, 9, 5])) == :stripe(2)
expect Pick.melody(40, 1).highlight([]) == :nothing

test "on a tie a melody stays where it is, and else takes the higher stripe" {
  listed = listing([1, 5, 9])
  expect [0, 1, 2, 7].map(id => Pick.melody(30, id).highlight(listed))
    == [:stripe(0), :stripe(1), :stripe(1), :stripe(1)]
}

test "she lets go by choosing the stripe that's forward now, and not the one that she chose" {
  listed = listing([0, 9, 5])
  var pick = Pick.melody(40, 1)
  pick.toggle(:stripe(1), listed)
  expect pick == :melody(90, 1)
  pick = :melody(40, 1)
  pick.toggle(:stripe(2), listed)
  expect pick == :nothing
}

fn listed_in(playing: Duet) -> List<Stripe> {
  stripes.sounding(stripes.gather(playing.woven), playing.now)
}

fn play_on(edit playing: Duet, edit pick: Pick, preset: Preset, hold: Hold, ms: Int) {
  tune = preset.tune()
  for _ in 0..ms / 100 {
    playing.advance(100, tune, hold)
    pick.follow(pick.highlight(listed_in(playing)))
  }
}

type Brisk = Speed where it >= 420
type Misses = List<(u8, u8)> where it.size <= 6

test "whichever notes she misses, just her melody is forward four seconds later" (
  preset: Preset,
  speed: Brisk,
  place: u8,
  misses: Misses,
) {
  var playing = Duet(speed: speed, is_speeding_up: false), pick = Pick.nothing
  play_on(edit playing, edit pick, preset, :part, 4000)
  listed = listed_in(playing)
  melody = listed[place % listed.size]
  pick.toggle(:stripe(melody.id), listed)
  for (playing_for, missing_for) in misses {
    play_on(edit playing, edit pick, preset, :part, 10 * Int(playing_for))
    play_on(edit playing, edit pick, preset, :nothing, 100 + 10 * Int(missing_for))
  }

  play_on(edit playing, edit pick, preset, :part, 4000)
  highlight = pick.highlight(listed_in(playing))
  for note in playing.woven.notes.filter(other => other.at > playing.now - 1000) {
    expect (highlight == :stripe(note.stripe)) == melody.notes.any(other => other.bar == note.bar)
  }
}
