// The tunes on offer, each under a name of its own.
import json { Json }
import ./tunes { Tune }

// Where a tune came from. Every link has the same title, and two tabs may give inventions the same.
pub data Entry is Json { title: Text, original: Tune }

pub data Offer { entry: Entry, name: Text }

pub type Menu { pub readonly offers: List<Offer> }
  // No two tunes have the same name, and no tune is listed twice.
  claim every later in 0..@offers.size {
    every earlier in 0..later {
      @offers[earlier].name != @offers[later].name
        and @offers[earlier].entry != @offers[later].entry
    }
  }

// If several want a name, the first has it, and the rest get names that none of them wants.
pub fn Menu.new(wanted: [Offer]) -> Menu {
  claim every offer in wanted { result.has(offer.entry) }

  var made = Menu { offers: [] }
  for offer in wanted { made.add(offer, reserved: wanted) }

  made
}

pub fn Menu.has(self, entry: Entry) -> Bool { @offers.any(offer => offer.entry == entry) }

// A tune that's on offer already isn't added again.
pub fn Menu.add(edit self, wanted: Offer, reserved: [Offer] = []) {
  // No other tune is lost or renamed.
  claim @has(wanted.entry) and @offers[..old @offers.size] == old @offers
  claim @offers.size == old @offers.size + (if old @has(wanted.entry) { 0 } else { 1 })

  if @has(wanted.entry) { return }
  is_taken = @offers.any(offer => offer.name == wanted.name)
  name = if is_taken { renumber(wanted.name, @offers + reserved) } else { wanted.name }
  @offers.push(Offer { entry: wanted.entry, name })
}

pub fn Menu.remove_last(edit self) { _ = @offers.pop() }

pub fn Menu.name_of(self, entry: Entry) -> Text? {
  @offers.first_where(offer => offer.entry == entry)?.name
}

// Ends the name in the first number from 2 that's free, in place of any that it has.
fn renumber(name: Str, others: [Offer]) -> Text {
  claim every other in others { other.name != result }

  (words, last_word) = name.cut_last(' ')
  stem = if last_word?.to_int() is none { name } else { words }
  taken = Set.of(others.map(other => other.name))
  var number = 2
  while taken.has("{stem} {number}") { number += 1 }

  "{stem} {number}"
}
