// A take in the making. Its times are the speaker's, so it has the notes as she heard them.
// Its claims write out a take's limits, so that a slip in takes.stet fails a proof.
import ./notes { Strike }
import ./takes { Take, is_in_time_order, longest_ms, most_notes }

// The speaker is given a timed note ahead of time, so the last of these may not have sounded yet.
pub type Recording { pub readonly began: Int, pub readonly strikes: List<Strike> }
  claim is_in_time_order(@strikes)

// `given` is what the speaker has been given lately, of which only what's still to sound is wanted.
pub fn Recording.new(began: Int, given: [Strike]) -> Recording {
  proved require is_in_time_order(given)
  claim result.began == began and result.strikes == given.filter(strike => strike.at > began)

  Recording { began, strikes: given.filter(strike => strike.at > began) }
}

// Her tap can go in front of a note that's waiting. Notes of one millisecond stay as they came.
pub fn Recording.add(edit self, strike: Strike) {
  claim @began == old @began and @strikes.size == old @strikes.size + 1
  claim any place in 0..@strikes.size {
    @strikes == (old @strikes)[..place] + [strike] + (old @strikes)[place..]
      and every later in (old @strikes)[place..] { later.at > strike.at }
  }

  @strikes.insert(@strikes.partition_point(other => other.at <= strike.at), strike)
}

pub fn Recording.is_full(self, now: Int) -> Bool {
  claim result == (now - @began >= 60_000 or (@strikes.size >= 1000 and @strikes[999].at <= now))

  now >= @deadline() or (@strikes.get(most_notes - 1) is some(last) and last.at <= now)
}

// The notes that have sounded, or none if there weren't any.
pub fn Recording.stop(self, now: Int) -> Take? {
  claim is_take_of(result, @strikes, min(now, @began + 60_000))

  @take_until(min(now, @deadline()))
}

// A note that's waiting sounds even if she pauses, so it's included.
pub fn Recording.pause(self, now: Int) -> Take? {
  claim is_take_of(
    result,
    @strikes,
    if now - @began >= 60_000 { @began + 60_000 } else { @strikes.last()?.at else now },
  )

  @take_until(if now >= @deadline() { @deadline() } else { @strikes.last()?.at else now })
}

fn Recording.deadline(self) -> Int { @began + longest_ms }

// It has the notes up to `end`, with their bars, players, order and spacing. It leaves one of them
// out only if that would be the 1,001st, or over a minute after the first.
spec fn is_take_of(made: Take?, heard: [Strike], end: Int) -> Bool {
  kept = made else return every strike in heard { strike.at > end }
  size = kept.strikes.size
  size <= heard.size
    and (every i in 0..size {
      heard[i].at <= end
        and kept.strikes[i].at == heard[i].at - heard[0].at
        and kept.strikes[i].bar == heard[i].bar
        and kept.strikes[i].player == heard[i].player
    })
    and every left_out in heard[size..] {
      left_out.at > end or size == 1000 or left_out.at - heard[0].at > 60_000
    }
}

fn Recording.take_until(self, end: Int) -> Take? {
  claim is_take_of(result, @strikes, end)

  first = (try @strikes.first()).at
  count = @strikes.partition_point(strike => strike.at <= min(end, first + longest_ms))
  sounded = @strikes[..min(count, most_notes)]
  Take.from_strikes(sounded.map(strike => Strike { ..strike, at: strike.at - first }))
}
