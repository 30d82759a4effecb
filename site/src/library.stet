// The tunes to choose from. Each keeps her changes while she tries the others.
import browser
import router
import widgets/toasts
import ./rules/invention
import ./rules/notes { Bar }
import ./rules/tunes { Preset, Pulse, Tune }

pub data Entry { title: Text, original: Tune, tune: Tune }

pub var entries = Preset.all.map(preset => entry(preset.title, preset.tune()))
pub var chosen = 0
var inventions = 0

pub live tune = @entries[@chosen].tune
pub live is_changed = @tune != @entries[@chosen].original

fn entry(title: Str, original: Tune) -> Entry { Entry { title, original, tune: original } }

pub fn choose(index: Int) { @chosen = index }

pub fn set_bar(pulse: Pulse, bar: Bar) { @entries[@chosen].tune.set_bar(pulse, bar) }

pub fn restore() { @entries[@chosen].tune = @entries[@chosen].original }

// A new invention takes the place of the last one, unless she has made that one her own.
pub fn invent() {
  invented = invention.invent(Random.below(1_000_000_000)) else return
  if @inventions > 0 and @entries.last() is some(last) and last.tune == last.original {
    _ = @entries.pop()
  }

  @inventions += 1
  add("Invention {@inventions}", invented)
}

fn add(title: Str, added: Tune) {
  @entries.push(entry(title, added))
  @chosen = @entries.size - 1
}

task open_shared_tune {
  digits = router.query("tune") else return
  if Tune.parse(digits) is some(shared) {
    add("Shared tune", shared)
  } else {
    toasts.show("The tune in that link couldn't be read, so here is one of ours.", kind: :warning)
  }
}

pub action copy_link() {
  skip if running

  link = "{window.location.origin}{window.location.pathname}?tune={@tune.digits()}"
  if await Clipboard.write(link) {
    toasts.show("Copied a link to this tune.", kind: :success)
  } else {
    toasts.show("This browser wouldn't copy the link. It's {link}", kind: :warning, duration: 0s)
  }
}
