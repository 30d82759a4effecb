import test_tabs { BrowserTab, css, open_tab, wait }
import ./helpers/fake_speaker { FakeSpeaker }
import ./helpers/readers { changed_tunes, her_part, is_changed_in, score }
import ./rules/notes { Bar }
import ./rules/tunes { Preset }
import ./sound/speaker { Speaker }

with test_tabs, Speaker = FakeSpeaker {}

test "a tune that she has changed is still there after a reload" {
  tab = open_tab("/")
  tab.type("Your note 2", "5")
  tab.reload()
  expect score(tab) == "711522918700711822716600"
}

type Move = keep_tune | choose(Preset) | invent | open_link(Preset) | reload
data Turn { is_in_second_tab: Bool, move: Move, then_set_bar: Bar? }
type Turns = List<Turn> where it.size <= 5

fn names_in(tab: BrowserTab) -> List<Text> { tab.texts(css(".tunes [aria-pressed]")) }

fn expect_no_name_twice(tab: BrowserTab) {
  names = names_in(tab)
  expect names.size >= 4 and Set.of(names).size == names.size
}

test "whatever she does in two tabs, a later visit has just the tunes that she changed" (
  turns: Turns,
) {
  set_time_limit(120s)
  tabs = [open_tab("/"), open_tab("/")]
  var made = List<Text>()
  for i, turn in turns {
    tab = tabs[if turn.is_in_second_tab { 1 } else { 0 }]
    match turn.move {
      :keep_tune => {}
      :choose(preset) => tab.click(preset.title)
      :invent => tab.click("Invent a tune")
      :open_link(preset) => tab.visit("/?tune={preset.digits}")
      :reload => tab.reload()
    }

    expect_no_name_twice(tab)

    // Each turn moves another note, so no change undoes an earlier one.
    bar = turn.then_set_bar else continue
    before = her_part(tab)
    was_changed = is_changed_in(tab)
    tab.type("Your note {i + 1}", "{bar}")
    if her_part(tab) == before { continue }
    if was_changed {
      _ = made.remove(made.find(before) else panic("it was changed before"))
    }

    made.push(her_part(tab))
  }

  later = open_tab("/")
  expect_no_name_twice(later)
  expect changed_tunes(later) == made.sorted()
}

test "a changed link or invention comes back once, and new inventions are numbered after it" {
  tab = open_tab("/?tune=911822918700711822716600")
  tab.type("Your note 1", "4")
  tab.click("Invent a tune")
  tab.click("Invent a tune")
  tab.type("Your note 1", "4")
  tab.reload()
  expect score(tab) == "941822918700711822716600"
  tab.click("Invent a tune")
  expect tab.texts(css(".tunes [aria-pressed]"))[4..]
    == ["Shared tune", "Invention 2", "Invention 3"]
}

const first_link = "/?tune=090909090909090909090909"
const second_link = "/?tune=555555555555555555555555"
const both_names: List<Text> = ["Shared tune", "Shared tune 2"]

fn change_both_links() -> BrowserTab {
  tab = open_tab(first_link)
  tab.type("Your note 1", "4")
  tab.visit(second_link)
  tab.type("Your note 1", "2")
  tab
}

// This is what the page saved for the same two changes, before it saved names.
const old_drafts = `{"tunes":[`
  + `[{"title":"Shared tune","original":`
  + `{"bars":[0,9,0,9,0,9,0,9,0,9,0,9,0,9,0,9,0,9,0,9,0,9,0,9]}},`
  + `{"bars":[0,4,0,9,0,9,0,9,0,9,0,9,0,9,0,9,0,9,0,9,0,9,0,9]}],`
  + `[{"title":"Shared tune","original":`
  + `{"bars":[5,5,5,5,5,5,5,5,5,5,5,5,5,5,5,5,5,5,5,5,5,5,5,5]}},`
  + `{"bars":[5,2,5,5,5,5,5,5,5,5,5,5,5,5,5,5,5,5,5,5,5,5,5,5]}]]}`

fn open_with_old_drafts() -> BrowserTab {
  tab = open_tab("/")
  tab.store(:local, "drafts", old_drafts)
  tab.reload()
  tab
}

fn expect_each_link_finds_its_tune(tab: BrowserTab) {
  for (link, name, hers) in [
    (first_link, "Shared tune", "040909090909090909090909"),
    (second_link, "Shared tune 2", "525555555555555555555555"),
  ] {
    tab.visit(link)
    expect tab.texts(css(".tunes [aria-pressed=true]")) == [name] and score(tab) == hers
    expect names_in(tab)[4..].sorted() == both_names
  }
}

test "two changed links have different names, and each opens the tune that it made" {
  tab = if each(true, false) { change_both_links() } else { open_with_old_drafts() }
  expect names_in(tab)[4..] == both_names
  tab.reload()
  expect names_in(tab)[4..] == both_names
  expect_each_link_finds_its_tune(tab)
}

test "two links don't swap names when the first is forgotten for a moment" {
  tab = if each(true, false) { change_both_links() } else { open_with_old_drafts() }
  tab.click("Shared tune")
  if each(true, false) {
    tab.click("Restore the tune")
    tab.click("Undo")
  } else {
    for bar in ["9", "4"] { tab.type("Your note 1", bar) }
  }

  expect_each_link_finds_its_tune(tab)
}

test "a restored tune is called by its name in the list" {
  tab = change_both_links()
  tab.click("Restore the tune")
  expect tab.has_text(css(".toast"), "Restored Shared tune 2.")
}

test "inventions that were changed in two tabs get different names" {
  tabs = [open_tab("/"), open_tab("/")]
  for tab in tabs {
    tab.click("Invent a tune")
    tab.type("Your note 1", "4")
  }

  later = open_tab("/")
  later.click("Invent a tune")
  expect names_in(later)[4..] == ["Invention 1", "Invention 2", "Invention 3"]
}

test "she can change a tune even if the browser can't save it, and she's told" {
  tab = open_tab("/")
  tab.set_storage_full(true)
  tab.type("Your note 1", "4")
  tab.type("Your note 2", "5")
  expect score(tab) == "741522918700711822716600"
  expect tab.has_text(css("[role=alert]"), "couldn't be saved")
}

test "the page has its own tunes if what was saved can't be read" {
  tab = open_tab("/")
  tab.store(
    :local,
    "drafts",
    each("nonsense", `{"tunes":[[{"title":"","original":{"bars":[]}},{}]]}`),
  )
  tab.reload()
  tab.type("Your note 2", "5")
  expect score(tab) == "711522918700711822716600"
}

test "the bars that she writes by playing are kept, even if she leaves at once" {
  tab = open_tab("/")
  tab.click("Write the bars I strike into my part")
  tab.click("Play")
  wait(800ms)
  tab.press("h")
  tab.press("g")
  wait(800ms)
  tab.press("f")
  tab.hide()
  expect score(open_tab("/")) == "741322918700711822716600"
}
