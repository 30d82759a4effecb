import ./notes { Bar, Player }
import ./recording { Recording }

// Gaps are short, so that several notes often fall due together.
type Played = List<(u8, Bar, Player)> where 1 <= it.size <= 30
type Step = frame(u8) | pause

fn take_of(played: Played) -> Take {
  var made = Recording(0, []), at = 0
  for (gap, bar, player) in played {
    at += gap
    made.add(Strike { at, bar, player })
  }

  made.stop(at) else panic("it has a note")
}

fn times_at(pace: Pace, played: Played, is_evened: Bool = false) -> List<Int> {
  Playback(take_of(played), pace, Weave(), is_evened: is_evened).strikes.map(strike => strike.at)
}

test "a pace doubles, keeps or halves each time" {
  played: Played = [(9, 7, :partner), (250, 8, :you), (151, 0, :you), (0, 2, :you)]
  expect times_at(:half, played) == [0, 500, 802, 802]
  expect times_at(:as_played, played) == [0, 250, 401, 401]
  expect times_at(:double, played) == [0, 125, 200, 200]
}

test "evened out, her note is midway between the partner's as they're heard at each pace" {
  played: Played = [(9, 7, :partner), (200, 8, :you), (51, 1, :partner), (30, 2, :you)]
  expect times_at(:half, played, is_evened: true) == [0, 251, 502, 562]
  expect times_at(:as_played, played, is_evened: true) == [0, 125, 251, 281]
  expect times_at(:double, played, is_evened: true) == [0, 62, 125, 140]
}

test "through any pauses and stalls, each note comes once, in order and ahead of time" (
  played: Played,
  pace: Pace,
  is_evened: Bool,
  steps: List<Step>,
) {
  var playing = Playback(take_of(played), pace, Weave(), is_evened: is_evened), heard = List<Note>()
  for step in steps + List.filled(200, Step.frame(100)) {
    match step {
      :pause => _ = playing.come_to_rest()
      :frame(ms) => for note in playing.advance(ms) {
        expect playing.now <= note.at <= playing.now + 100
        heard.push(note)
      }
    }
  }

  expect playing.is_over()
  expect heard.map(note => (note.bar, note.player)) == played.map(((_, bar, by)) => (bar, by))
}

test "the same leaps are one stripe at half speed, and two at double speed" {
  bars: List<Bar> = [7, 1, 1, 8, 2, 2, 9]
  music = take_of(bars.map(bar => (u8(250), bar, Player.you)))
  (pace, count) = each((Pace.half, 1), (Pace.double, 2))
  var playing = Playback(music, pace, Weave())
  while not playing.is_over() { _ = playing.advance(50) }

  expect Set.of(playing.woven.notes.map(note => note.stripe)).size == count
}
