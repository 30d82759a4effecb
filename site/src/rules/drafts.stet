// Her changes to the tunes, which all of this browser's windows share.
import json { Json }
import ./menu { Entry, ListedTune }
import ./notes { Bar }
import ./tunes { Pulse, Tune }

pub type Drafts {
  // Her version of each tune that she has changed, and the name that she knows it by.
  pub readonly tunes: Map<Entry, Tune> = Map(),
  pub readonly names: Map<Entry, Text> = Map(),

  // For each tune that hasn't been changed since it was restored, the id of that Restore. So a
  // window can tell that its Undo is out of date, even if the tune has been changed back.
  restores: Map<Entry, Text> = Map(),
}

pub Drafts is Json

// What one Restore forgot. No other Restore has its id.
pub type Forgotten { id: Text, entry: Entry, hers: Tune }

pub fn Drafts.new() -> Drafts { Drafts {} }

pub fn Drafts.tune(self, entry: Entry) -> Tune { @tunes.get(entry) else entry.original }

// No other tune is changed, and no other tune's Undo is ended or brought back.
spec fn differs_only_in(entry: Entry, before: Drafts, after: Drafts) -> Bool {
  every other: Entry {
    other == entry
      or (after.tunes.get(other) == before.tunes.get(other)
        and after.restores.get(other) == before.restores.get(other))
  }
}

pub fn Drafts.set_bar(edit self, entry: Entry, pulse: Pulse, bar: Bar) {
  claim differs_only_in(entry, old self, self)
  claim @tune(entry).bars[pulse] == bar

  // A change ends that tune's Undo, even if it puts the tune back as it came.
  claim if (old self).tune(entry).bars[pulse] == bar {
    identical(self, old self)
  } else {
    not @restores.has(entry)
  }

  var edited = @tune(entry)
  if edited.bars[pulse] == bar { return }
  edited.set_bar(pulse, bar)
  @put(entry, edited)
}

// Returns none if she has no changes to forget.
pub fn Drafts.restore(edit self, entry: Entry, id: Str) -> Forgotten? {
  claim differs_only_in(entry, old self, self) and @tune(entry) == entry.original
  claim match result {
    some(forgotten) =>
      forgotten == Forgotten { id, entry, hers: (old self).tune(entry) } and @can_undo(forgotten)
    none => not (old @tunes).has(entry) and identical(self, old self)
  }

  hers = copy @tunes.get(entry) else return none
  @put(entry, entry.original)
  @restores[entry] = id
  Forgotten { id, entry, hers }
}

pub fn Drafts.can_undo(self, forgotten: Forgotten) -> Bool {
  // Only the latest Restore of a tune can be undone, and only if it's still as that left it.
  claim if result {
    @restores.get(forgotten.entry) == forgotten.id
      and @tune(forgotten.entry) == forgotten.entry.original
  }

  @restores.get(forgotten.entry) == forgotten.id and not @tunes.has(forgotten.entry)
}

pub fn Drafts.undo(edit self, forgotten: Forgotten) -> Bool {
  claim result == (old self).can_undo(forgotten) and not @can_undo(forgotten)
  claim if result { @tune(forgotten.entry) == forgotten.hers } else { identical(self, old self) }
  claim differs_only_in(forgotten.entry, old self, self)

  // It never costs her a change, to any tune.
  claim every entry, hers in old @tunes { @tune(entry) == hers }

  if not @can_undo(forgotten) { return false }
  @put(forgotten.entry, forgotten.hers)
  true
}

fn Drafts.put(edit self, entry: Entry, tune: Tune) {
  if tune == entry.original {
    @tunes.retain((other, _) => other != entry)
  } else {
    @tunes[entry] = tune
  }

  @restores.swap_remove(entry)
}

// The names are saved too, since the drafts can change places, and their numbers mustn't follow.
pub fn Drafts.keep_names(edit self, listed: [ListedTune]) {
  claim identical(self, Drafts { ..old self, names: @names })

  for listed_tune in listed { @names[listed_tune.entry] = listed_tune.name }

  @names.retain((entry, _) => @tunes.has(entry))
}
