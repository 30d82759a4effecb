// The tunes to choose from. This browser keeps each one that she has changed.
import page
import router
import storage
import widgets/toasts
import ./rules/drafts as drafting { Drafts }
import ./rules/invention
import ./rules/menu as menus { Entry, ListedTune, Menu }
import ./rules/notes { Bar }
import ./rules/tunes { Preset, Pulse, Tune }
import ./sharing

live drafts = storage.slot("drafts", Drafts())

pub var menu = presets_and(@drafts.value)
pub var chosen = entry_of(:waterhole)

// This is true from her first invention of the visit, so that it can't replace a preset or a link.
var may_replace_last_tune = false

pub live tune = @drafts.value.tune(@chosen)
pub live is_changed = @tune != @chosen.original

fn entry_of(preset: Preset) -> Entry { Entry { title: preset.title, original: preset.tune() } }

fn presets_and(kept: Drafts) -> Menu {
  entries = Preset.all.map(entry_of) + kept.tunes.keys()
  Menu(entries.map(entry => ListedTune { entry, name: kept.names.get(entry) else entry.title }))
}

// This changes what was last saved, which may be newer than what this window shows.
fn change_drafts<R: Owned>(make_change: pure fn(edit Drafts) -> R) -> R {
  listed = @menu.listed
  @drafts.change(it => {
    answer = make_change(edit it)
    it.keep_names(listed)
    answer
  })
}

// A tune that isn't listed yet is added.
pub fn choose(entry: Entry) {
  @menu.add(ListedTune { entry, name: entry.title })
  @chosen = entry
}

pub fn set_bar(pulse: Pulse, bar: Bar) {
  if @tune.bars[pulse] == bar { return }
  edited = @chosen
  change_drafts(kept => kept.set_bar(edited, pulse, bar))
}

// Each Restore has its own Undo, which ends if she changes that tune again in any window.
pub action restore() {
  overlap if running

  (restored, id) = (copy @chosen, page.uuid())
  forgotten = change_drafts(kept => kept.restore(restored, id)) else return
  name = @menu.name_of(restored) else restored.title
  is_wanted = await race(
    () => await toasts.show_with_button("Restored {name}.", "Undo"),
    () => {
      await until not @drafts.value.can_undo(forgotten)
      false
    },
  )

  if not is_wanted { return }
  choose(restored)
  if not change_drafts(kept => kept.undo(forgotten)) {
    toasts.show("That can't be undone, since {name} has been changed in another window.")
  }
}

// A new invention replaces the last listed tune, unless she has changed that. It's usually the
// latest invention, but an Undo can list an earlier one after it, and then the latest one stays.
pub fn invent() {
  invented = invention.invent(Random.below(1_000_000_000)) else panic("most drafts pass")
  title = "Invention {1 + (@menu.listed.filter_map(invention_number).max() else 0)}"
  if @may_replace_last_tune
      and @menu.listed.last() is some(last)
      and not @drafts.value.tunes.has(last.entry) {
    @menu.remove_last()
  }

  @may_replace_last_tune = true
  choose(Entry { title, original: invented })
}

fn invention_number(of: ListedTune) -> Int? { (try of.name.strip_prefix("Invention ")).to_int() }

task open_shared_tune {
  digits = router.query("tune") else return
  if Tune.parse(digits) is some(shared) {
    choose(Entry { title: "Shared tune", original: shared })
  } else {
    toasts.show("The tune in that link couldn't be read, so here is one of ours.", kind: :warning)
  }
}

pub action copy_link() {
  skip if running

  await sharing.copy_link("tune={@tune.digits()}", "this tune")
}
