// The tunes to choose from, each under a name of its own.
import json { Json }
import ./tunes { Tune }

// Which tune this is, however she has changed it. Its `title` is what it was called when it came,
// and needn't be its own: every link's is "Shared tune", and two tabs may give inventions the same.
pub data Entry is Json { title: Text, original: Tune }

// Its `name` is what she sees. That's its title, renumbered if another listed tune has that name.
pub data ListedTune { entry: Entry, name: Text }

pub type Menu { pub readonly listed: List<ListedTune> }
  // No two tunes have the same name, and no tune is listed twice.
  claim every later in 0..@listed.size {
    every earlier in 0..later {
      @listed[earlier].name != @listed[later].name
        and @listed[earlier].entry != @listed[later].entry
    }
  }

// If several want a name, the first has it, and the rest get names that none of them wants.
pub fn Menu.new(wanted: [ListedTune]) -> Menu {
  claim every listed_tune in wanted { result.has(listed_tune.entry) }

  var made = Menu { listed: [] }
  for listed_tune in wanted { made.add(listed_tune, reserved: wanted) }

  made
}

pub fn Menu.has(self, entry: Entry) -> Bool {
  @listed.any(listed_tune => listed_tune.entry == entry)
}

// A tune that's listed already isn't added again.
pub fn Menu.add(edit self, wanted: ListedTune, reserved: [ListedTune] = []) {
  // No other tune is lost or renamed.
  claim @has(wanted.entry) and @listed[..old @listed.size] == old @listed
  claim @listed.size == old @listed.size + (if old @has(wanted.entry) { 0 } else { 1 })

  if @has(wanted.entry) { return }
  is_taken = @listed.any(listed_tune => listed_tune.name == wanted.name)
  name = if is_taken { renumber(wanted.name, @listed + reserved) } else { wanted.name }
  @listed.push(ListedTune { entry: wanted.entry, name })
}

pub fn Menu.remove_last(edit self) { _ = @listed.pop() }

pub fn Menu.name_of(self, entry: Entry) -> Text? {
  @listed.first_where(listed_tune => listed_tune.entry == entry)?.name
}

// Ends the name in the first number from 2 that's free, in place of any that it has.
fn renumber(name: Str, others: [ListedTune]) -> Text {
  claim every other in others { other.name != result }

  (words, last_word) = name.cut_last(' ')
  stem = if last_word?.to_int() is none { name } else { words }
  taken = Set.of(others.map(other => other.name))
  var number = 2
  while taken.has("{stem} {number}") { number += 1 }

  "{stem} {number}"
}
