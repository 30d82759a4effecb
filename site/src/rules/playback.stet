// Plays a take once, and sorts its notes into stripes as they're now heard.
import ./duet { lookahead_ms, memory_ms }
import ./evening { is_even, is_in_a_gap }
import ./notes { Note, Strike }
import ./takes { Take, is_in_time_order }
import ./weave { Weave }

// The first note comes this long after the start.
const lead_in_ms = 200

pub table Pace | label: Str {
  half         | "Half speed"
  as_played    | "As played"
  double       | "Double speed"
}

table paced(pace: Pace, ms: Int) -> Int {
  :half      | _ => 2 * ms
  :as_played | _ => ms
  :double    | _ => ms / 2
}

// Its times count from the first note, at the pace that it's played at.
pub type Playback {
  pub readonly strikes: List<Strike>,
  pub readonly now: Int = -lead_in_ms,
  pub readonly woven: Weave,
  // This many notes have been handed out, which is all those up to the horizon.
  pub readonly sent: Size = 0,
  pub readonly horizon: Int = -lead_in_ms,
}
  claim @strikes.size > 0 and is_in_time_order(@strikes)
  claim @now <= @horizon <= @now + lookahead_ms and @now <= @strikes[@strikes.size - 1].at
  claim @sent <= @strikes.size
  claim every i, strike in @strikes { (i < @sent) == (strike.at <= @horizon) }
  claim every note in @woven.notes {
    note.at <= @horizon and note.at <= @strikes[@strikes.size - 1].at
  }

// `earlier` is what was on the hide before.
pub fn Playback.new(music: Take, pace: Pace, earlier: Weave, is_evened: Bool = false) -> Playback {
  claim result.sent == 0 and result.woven.notes.is_empty()

  // A pace changes nothing but the times, which it doubles, keeps or halves. Evening out moves
  // only her notes in the gaps, and puts them midway between the partner's as those are now heard.
  claim result.strikes.size == music.strikes.size
  claim every i, played in music.strikes {
    result.strikes[i].bar == played.bar
      and result.strikes[i].player == played.player
      and ((is_evened and is_in_a_gap(music.strikes, i)) or match pace {
        :half => result.strikes[i].at == 2 * played.at
        :as_played => result.strikes[i].at == played.at
        :double => 0 <= played.at - 2 * result.strikes[i].at <= 1
      })
  }

  claim if is_evened { is_even(result.strikes) }

  // The pace comes first, so that half speed doesn't double the rounding of a gap's middle.
  at_pace = music.strikes.map(strike => Strike { ..strike, at: paced(pace, strike.at) })
  Playback {
    strikes: if is_evened { evening.even_out(at_pace) } else { at_pace },
    woven: earlier.emptied(),
  }
}

pub fn Playback.length_ms(self) -> Int { @strikes[@strikes.size - 1].at }

pub fn Playback.has_begun(self) -> Bool { @horizon > -lead_in_ms }

pub fn Playback.is_over(self) -> Bool {
  claim result == every strike in @strikes { strike.at <= @now }

  // It never ends with a note left out.
  claim if result { @sent == @strikes.size }

  @now >= @length_ms()
}

// Lets time pass, and returns the notes that are now about to sound. If the page has stalled, the
// take waits for it, as the duet does.
pub fn Playback.advance(edit self, elapsed_ms: Int) -> List<Note> {
  // The numbers are written out, so that a slip in `lookahead_ms` or `memory_ms` fails this proof.

  // They're the take's next notes, so none is skipped, repeated or out of order, and none is late.
  claim @strikes == old @strikes and @sent == old @sent + result.size
  claim every i, note in result { note.strike() == @strikes[old @sent + i] and note.at >= @now }

  // It keeps time with the clock until its last note, unless it has to wait.
  claim @horizon == @now + 100
  claim if 0 <= elapsed_ms <= old @horizon - old @now {
    @now == min(old @now + elapsed_ms, @strikes[@strikes.size - 1].at)
  }

  // The notes of the last five seconds stay just as they were, and only the returned ones are new.
  claim @woven.notes == (old @woven.notes).filter(note => note.at >= @now - 5000) + result

  @now = min(@now + elapsed_ms.clamp(0, @horizon - @now), @length_ms())
  @horizon = @now + lookahead_ms
  @woven.forget_before(@now - memory_ms)

  var due = List<Note>()
  while @sent < @strikes.size and @strikes[@sent].at <= @horizon {
    // So each note goes on the end, and none that's there is sorted again.
    invariant every note in @woven.notes {
      every later in @strikes[@sent..] { note.at <= later.at }
    }

    @woven.add(@strikes[@sent])
    due.push(@woven.notes[@woven.notes.size - 1])
    @sent += 1
  }

  due
}

// Skips ahead for a pause, and returns how far it skipped.
pub fn Playback.come_to_rest(edit self) -> Int {
  claim every note in @woven.notes { note.at <= @now }
  claim @strikes == old @strikes and @sent == old @sent
  claim @woven == old @woven and result == @now - old @now

  @woven.skip_to_last_waiting(edit @now)
}
