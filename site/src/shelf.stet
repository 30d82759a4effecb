// Her takes, which this browser keeps.
import json { Json }
import page
import storage
import widgets/toasts
import ./rules/takes { Take }

const most_kept = 20

data Kept is Json { number: Int, music: Take }

fn Kept.name(self) -> Text { "Take {@number}" }

pub data Listed { key id: Text, name: Text, music: Take }

// Each take is saved by itself under a new id, so that keeping one can't overwrite another.
live kept = storage.records<Kept>("takes")

// This outlasts the take that had it. It's no loss if only this can't be saved.
live last_number = storage.slot("last_take_number", 0, shows_notice: false)

pub live listed = @kept.all
  .map((id, hers) => (hers.number, Listed { id, name: hers.name(), music: hers.music }))
  .sorted_by(((number, _)) => number)
  .map(((_, entry)) => entry)

// Tells her if there isn't room for another.
pub fn check_room() -> Bool {
  has_room = @kept.all.size < most_kept
  if not has_room { toasts.show("Delete a take to make room.") }
  has_room
}

pub fn keep(music: Take) {
  highest_kept = @kept.all.map((_, hers) => hers.number).max() else 0
  number = @last_number.change(it => {
    it = max(it, highest_kept) + 1
    it
  })

  @kept.set(page.uuid(), Kept { number, music })
}

// Each deletion has its own offer, so that a second doesn't cost her the first.
pub action delete(id: Text) {
  overlap if running

  deleted = copy @kept.all.get(id) else return
  @kept.remove(id)
  if await toasts.show_with_button("Deleted {deleted.name()}.", "Undo") { @kept.set(id, deleted) }
}
