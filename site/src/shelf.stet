// Her takes, which this browser keeps, and the links that share them.
import json { Json }
import page
import router
import storage
import widgets/toasts
import ./rules/links
import ./rules/takes { Take }
import ./sharing

const most_kept = 20

data Kept is Json { number: Int, music: Take }

fn Kept.name(self) -> Text { "Take {@number}" }

pub data ListedTake { key id: Text, name: Text, music: Take }

// Each take is saved by itself under a new id, so that keeping one can't overwrite another.
live kept = storage.records<Kept>("takes")

// This outlasts the take that had it. It's no loss if only this can't be saved.
live last_number = storage.slot("last_take_number", 0, shows_notice: false)

live own = @kept.all
  .map((id, hers) => (hers.number, ListedTake { id, name: hers.name(), music: hers.music }))
  .sorted_by(((number, _)) => number)
  .map(((_, listed_take)) => listed_take)

// The take in the link that opened the page, which isn't kept.
pub var shared: ListedTake? = none

pub live listed = if @shared is some(shared) { [shared] + @own } else { @own }

// Tells her if there isn't room for another.
pub fn check_room() -> Bool {
  has_room = @kept.all.size < most_kept
  if not has_room { toasts.show("Delete a take to make room.") }
  has_room
}

pub fn keep(music: Take) {
  highest_kept = @kept.all.map((_, hers) => hers.number).max() else 0
  number = @last_number.change(it => {
    it = max(it, highest_kept) + 1
    it
  })

  @kept.set(page.uuid(), Kept { number, music })
}

// Each deletion has its own Undo, so that a second doesn't cost her the first.
pub action delete(id: Text) {
  overlap if running

  deleted = copy @kept.all.get(id) else return
  @kept.remove(id)
  if await toasts.show_with_button("Deleted {deleted.name()}.", "Undo") { @kept.set(id, deleted) }
}

task open_link {
  code = router.query("take") else return
  if links.read(code) is some(music) {
    @shared = ListedTake { id: "shared", name: "Shared take", music }
  } else {
    toasts.show(
      "The take in that link couldn't be read. It may have been cut short.",
      kind: :warning,
    )
  }
}

pub action copy_link(listed_take: ListedTake) {
  skip if running

  await sharing.copy_link("take={links.write(listed_take.music)}", listed_take.name)
}
