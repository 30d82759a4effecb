// The recent notes of both players, in the order that they sound, each sorted into a stripe.
import ./ear
import ./notes { Note, Strike }

// Two notes that sound in the same millisecond are in the order that they were added.
pub spec fn is_in_played_order(notes: [Note]) -> Bool {
  every later in 0..notes.size {
    every earlier in 0..later {
      notes[earlier].at < notes[later].at
        or (notes[earlier].at == notes[later].at and notes[earlier].id < notes[later].id)
    }
  }
}

pub type Weave { pub readonly notes: List<Note>, next_id: Int }
  claim is_in_played_order(@notes)
  claim every note in @notes { note.id < @next_id }

  // The speaker knows a note by its id, so no two may share one.
  claim every later in 0..@notes.size {
    every earlier in 0..later { @notes[earlier].id != @notes[later].id }
  }

pub fn Weave.new() -> Weave { Weave { notes: [], next_id: 0 } }

// Its ids go on from these, so that a new note or stripe is never mistaken for an old one.
pub fn Weave.emptied(self) -> Weave { Weave { notes: [], next_id: @next_id } }

pub spec fn Weave.has(self, id: Int, strike: Strike) -> Bool {
  any note in @notes { note.id == id and note.strike() == strike }
}

// The partner's notes are added a moment before they sound, so one of hers can arrive later and
// still go in front of one. The notes after it are then sorted again. Returns the new note's id.
pub fn Weave.add(edit self, strike: Strike) -> ignorable Int {
  // The strike is added once, and no other note is lost or changes its time, bar or player.
  claim @notes.size == old @notes.size + 1
  claim any i in 0..@notes.size { @notes[i].id == result and @notes[i].strike() == strike }
  claim every i, note in old @notes {
    @notes[if note.at <= strike.at { i } else { i + 1 }].strike() == note.strike()
  }

  // Each note keeps its id, and those that come before the strike keep their stripes too.
  claim every i, note in old @notes {
    if note.at <= strike.at { @notes[i] == note } else { @notes[i + 1].id == note.id }
  }

  id = @next_id
  @next_id += 1
  place = @notes.partition_point(note => note.at <= strike.at)
  @notes.insert(place, Note {
    id,
    at: strike.at,
    bar: strike.bar,
    player: strike.player,
    stripe: id,
  })

  for i in place..@notes.size {
    @notes[i].stripe = ear.likely_stripe(@notes[..i], @notes[i]) else @notes[i].id
  }

  id
}

pub fn Weave.forget_before(edit self, time: Int) {
  claim @notes == (old @notes).filter(note => note.at >= time)

  @notes.retain(note => note.at >= time)
}

// A note that's waiting will sound even if she pauses. This moves `now` on to the last such note,
// if there is one, and returns how far that was.
pub fn Weave.skip_to_last_waiting(self, edit now: Int) -> Int {
  skipped = max(0, (@notes.last()?.at else now) - now)
  now += skipped
  skipped
}
