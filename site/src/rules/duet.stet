// The playing itself: the partner keeps the beat, and she answers in the gaps.
import ./notes { Bar, Strike }
import ./tunes { Tune }
import ./weave { Weave }

// A speed counts both players' notes in a minute.
pub const slowest = 120
pub const fastest = 540
pub const starting_speed = 150
pub const speed_step = 5

pub type Speed = Int where slowest <= it <= fastest

// A note that the page plays is added this long before it sounds, so that it can sound exactly on
// time. That's less than the shortest pulse, so no more than one note is ever waiting.
pub const lookahead_ms = 100

// A note is forgotten once it's this old. The claims write the number out, so that a slip here
// fails a proof.
pub const memory_ms = 5000

// What she's holding down, which is played for her on each offbeat.
pub type Hold = nothing | part | bar(Bar)

pub type Timing = early | in_the_gap | late

// One of the partner's notes and the gap after it. Her offbeat is one pulse after the beat.
pub data Beat { number: Int, at: Int, pulse_ms: Int, answer: Timing? = none }

pub fn Beat.offbeat(self) -> Int { @at + @pulse_ms }

fn Beat.end(self) -> Int { @at + 2 * @pulse_ms }

// Claims work out a beat's times with this, so that they don't share a slip with the code.
spec fn Beat.pulse(self, count: Int) -> Int { @at + count * @pulse_ms }

fn Beat.next(self, speed: Speed) -> Beat {
  Beat { number: @number + 1, at: @end(), pulse_ms: pulse_ms(speed) }
}

// A note is in the gap if it's at least as near to the offbeat as to the partner's notes.
fn Beat.timing(self, time: Int) -> Timing {
  late_by = time - @offbeat()
  if 2 * late_by.abs() <= @pulse_ms { :in_the_gap } else if late_by < 0 { :early } else { :late }
}

pub fn pulse_ms(speed: Speed) -> Int {
  claim result > lookahead_ms

  // That many pulses fill a minute, to within a millisecond each.
  claim result * speed <= 60_000 < (result + 1) * speed

  60_000 / speed
}

pub type Duet {
  pub speed: Speed,
  pub is_speeding_up: Bool,
  pub readonly now: Int = 0,
  pub readonly beat: Beat,
  pub readonly woven: Weave = Weave(),
  // How many gaps in a row she has filled, and how her latest note was timed.
  pub readonly streak: Int = 0,
  pub readonly timing: Timing? = none,
}
  claim @beat.at <= @now <= @beat.pulse(2) and @beat.pulse_ms > lookahead_ms

  // A note that's waiting to sound is on the next pulse, and isn't far off.
  claim every note in @woven.notes {
    if note.at > @now {
      note.at <= @now + lookahead_ms and (note.at == @beat.pulse(1) or note.at == @beat.pulse(2))
    }
  }

  // The partner never skips a beat or plays it twice: as each draws near, one note is waiting.
  claim @woven.notes.count(note => note.player == :partner and note.at == @beat.pulse(2))
    == (if @beat.pulse(2) <= @now + lookahead_ms { 1 } else { 0 })

// It opens on an offbeat, so a note that she strikes to begin is in time, and the partner follows.
pub fn Duet.new(speed: Speed = starting_speed, is_speeding_up: Bool = true) -> Duet {
  pulse = pulse_ms(speed)
  Duet { speed, is_speeding_up, beat: Beat { number: -1, at: -pulse, pulse_ms: pulse } }
}

// Lets time pass, and returns the id of the note that's now about to sound, if there's a new one.
// If the page has stalled, the music waits for it, and doesn't catch up in a burst.
pub fn Duet.advance(edit self, elapsed_ms: Int, tune: Tune, hold: Hold) -> ignorable Int? {
  spec later = old @now + elapsed_ms.clamp(0, lookahead_ms)
  spec remembered = (old @woven.notes).filter(note => note.at >= later - 5000)
  claim @now == later

  // The notes of the last five seconds stay just as they were, and only the returned one is new.
  claim @woven.notes.size == remembered.size + (if result is none { 0 } else { 1 })
  claim @woven.notes[..remembered.size] == remembered

  // That one is still to come. It's the partner's next note, or what she holds, on her offbeat.
  claim if result is some(id) and @woven.notes.last() is some(note) {
    note.id == id and note.at > @now and match note.player {
      :partner => note.at == @beat.pulse(2) and note.bar == tune.partner_bar(@beat.number + 1)
      :you => note.at == @beat.pulse(1)
        and (hold == :bar(note.bar) or (hold == :part and note.bar == tune.your_bar(@beat.number)))
    }
  }

  // What she holds is always played as her offbeat draws near, unless she has struck in that gap.
  claim if hold != :nothing and old @now < @beat.pulse(1) - lookahead_ms <= @now {
    result is not none or (identical(@beat, old @beat) and @beat.answer is not none)
  }

  seen_until = @now + lookahead_ms
  reached = @now + elapsed_ms.clamp(0, lookahead_ms)
  if reached >= @beat.end() { @finish_beat() }
  @now = reached
  horizon = @now + lookahead_ms
  @woven.forget_before(@now - memory_ms)

  if seen_until < @beat.offbeat() <= horizon { return @play_held(tune, hold) }
  if not seen_until < @beat.end() <= horizon { return none }
  @woven.add(Strike { at: @beat.end(), bar: tune.partner_bar(@beat.number + 1), player: :partner })
}

// Skips ahead for a pause, so that her next note can't be put in front of one that she has already
// heard. Returns how far it skipped.
pub fn Duet.come_to_rest(edit self) -> Int {
  claim every note in @woven.notes { note.at <= @now }
  claim @woven == old @woven and result == @now - old @now

  @woven.skip_to_last_waiting(edit @now)
}

// Opens afresh after the partner's last note, to take over from the hide that `earlier` was on.
pub fn Duet.reopen(edit self, earlier: Weave) {
  claim @woven.notes.is_empty() and @speed == old @speed and @is_speeding_up == old @is_speeding_up

  is_next_played = @beat.end() <= @now + lookahead_ms
  number = if is_next_played { @beat.number + 1 } else { @beat.number }
  self = Duet(speed: @speed, is_speeding_up: @is_speeding_up)
  @beat.number = number
  @woven = earlier.emptied()
}

// Her own strike sounds just when she makes it, and is never moved onto the offbeat.
pub fn Duet.strike(edit self, bar: Bar) -> ignorable Int {
  claim @woven.has(result, Strike { at: old @now, bar, player: :you }) and @now == old @now
  claim @woven.notes.size == old @woven.notes.size + 1

  // A note that's waiting may move to another stripe, but one that has sounded never does.
  claim every i, note in old @woven.notes {
    if note.at <= @now { @woven.notes[i] == note } else { @woven.has(note.id, note.strike()) }
  }

  @answer(@now, bar)
}

// The beat whose gap she should aim for next.
pub fn Duet.beat_to_answer(self) -> Int {
  is_past = @beat.answer == :in_the_gap or @beat.timing(@now) == :late
  if is_past { @beat.number + 1 } else { @beat.number }
}

// The beat that's under way, and then those that will follow it if the speed doesn't change.
pub fn Duet.coming_beats(self, count: Size) -> List<Beat> {
  var coming: List<Beat> = [@beat]
  for i in 1..count { coming.push(coming[i - 1].next(@speed)) }

  coming
}

fn Duet.play_held(edit self, tune: Tune, hold: Hold) -> Int? {
  proved require @beat.pulse(1) <= @now + lookahead_ms

  if @beat.answer is not none { return none }
  match hold {
    :nothing => none
    :part => @answer(@beat.offbeat(), tune.your_bar(@beat.number))
    :bar(bar) => @answer(@beat.offbeat(), bar)
  }
}

fn Duet.answer(edit self, at: Int, bar: Bar) -> Int {
  proved require at == @now or at == @beat.pulse(1) <= @now + lookahead_ms

  timing = @beat.timing(at)
  @timing = timing
  if @beat.answer != :in_the_gap {
    @beat.answer = timing
    if timing == :in_the_gap { @streak += 1 }
  }

  @woven.add(Strike { at, bar, player: :you })
}

fn Duet.finish_beat(edit self) {
  if @beat.answer is none { @timing = none }
  if @beat.answer != :in_the_gap {
    @streak = 0
  } else if @is_speeding_up {
    @speed = min(@speed + speed_step, fastest)
  }

  @beat = @beat.next(@speed)
  @now = @beat.at
}
