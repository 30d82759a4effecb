// Restoring a tune, and the offer to undo that.
import test_tabs { BrowserTab, css, open_blank_tab, open_tab, wait }
import ./helpers/fake_speaker { FakeSpeaker }
import ./helpers/readers { changed_tunes, her_part, is_changed_in, score }
import ./sound/speaker { Speaker }

with test_tabs, Speaker = FakeSpeaker {}

fn offers(tab: BrowserTab) -> List<Text> { tab.texts(css(".toast > span")).sorted() }

fn press_on_offer(tab: BrowserTab, title: Str, button: Str) {
  place = tab.texts(css(".toast > span")).find("Restored {title}.") else panic("it isn't offered")
  tab.press_in(css(".toast:nth-of-type({place + 1}) button", text: button), "enter")
}

test "a slip onto Restore can be undone" {
  tab = open_tab("/")
  tab.type("Your note 2", "5")
  tab.click("Restore the tune")
  tab.click("Undo")
  expect score(tab) == "711522918700711822716600"
}

type Meanwhile = nothing | another_tune | a_change_here | a_change_elsewhere | inventions

test "Undo brings back just the tune that was restored, and never costs a later change" {
  tab = open_tab("/")
  title = each("Waterhole", "Invention 1")
  if title != "Waterhole" { tab.click("Invent a tune") }
  tab.type("Your note 2", "5")
  hers = her_part(tab)
  tab.click("Restore the tune")
  expect her_part(tab) != hers

  meanwhile = each(Meanwhile.all)
  if meanwhile is :another_tune | :a_change_elsewhere { tab.click("Gallop") }
  if meanwhile is :a_change_here | :a_change_elsewhere { tab.type("Your note 3", "4") }
  if meanwhile == :inventions { tab.click("Invent a tune") }
  later = if is_changed_in(tab) { [her_part(tab)] } else { List<Text>() }
  if meanwhile == :a_change_here {
    expect not tab.is_visible("Undo") and changed_tunes(tab) == later
  } else {
    tab.click("Undo")
    expect her_part(tab) == hers and tab.attribute(title, "aria-pressed") == "true"
    expect changed_tunes(tab) == (later + [hers]).sorted()
  }
}

test "after an Undo has listed an earlier invention last, the next doesn't replace the latest" {
  tab = open_tab("/")
  tab.click("Invent a tune")
  tab.type("Your note 2", "5")
  for button in ["Restore the tune", "Invent a tune", "Undo", "Invent a tune"] { tab.click(button) }

  expect tab.texts(css(".tunes [aria-pressed]"))[4..]
    == ["Invention 2", "Invention 1", "Invention 3"]
}

fn restore_two_tunes() -> BrowserTab {
  tab = open_tab("/")
  tab.type("Your note 2", "5")
  tab.click("Gallop")
  tab.type("Your note 3", "4")
  tab.click("Waterhole")
  tab.click("Restore the tune")
  wait(2s)
  tab.click("Gallop")
  tab.click("Restore the tune")
  tab
}

test "each of two Restores can be undone, in either order" {
  tab = restore_two_tunes()
  expect offers(tab) == ["Restored Gallop.", "Restored Waterhole."]
  for title in each(["Waterhole", "Gallop"], ["Gallop", "Waterhole"]) {
    press_on_offer(tab, title, "Undo")
  }

  tab.reload()
  expect score(tab) == "711522918700711822716600"
  tab.click("Gallop")
  expect score(tab) == "006114280091182722711607"
}

test "each of two Restores is offered for its own ten seconds" {
  tab = restore_two_tunes()
  wait(7900ms)
  expect offers(tab) == ["Restored Gallop.", "Restored Waterhole."]
  wait(200ms)
  expect offers(tab) == ["Restored Gallop."]
  wait(1800ms)
  expect offers(tab) == ["Restored Gallop."]
  wait(200ms)
  expect offers(tab).is_empty()
}

fn restore_waterhole() -> BrowserTab {
  tab = open_tab("/")
  tab.type("Your note 2", "5")
  tab.click("Restore the tune")
  expect offers(tab) == ["Restored Waterhole."]
  tab
}

test "an offer that a change has ended doesn't come back when the note is moved back" {
  tab = restore_waterhole()
  tab.type("Your note 5", "3")
  expect offers(tab).is_empty()
  wait(each(2s, 40s))
  tab.type("Your note 5", "7")
  expect offers(tab).is_empty() and score(tab) == "711822918700711822716600"
}

test "a bar that's written into her part ends the offer, unless it was there already" {
  tab = restore_waterhole()
  tab.click("Write the bars I strike into my part")
  tab.press("space")
  expect offers(tab) == ["Restored Waterhole."]
  tab.press("g")
  expect offers(tab).is_empty() and tab.is_enabled("Restore the tune")
}

test "a Restore in a second window is offered there alone, and brings back the newer changes" {
  first = restore_waterhole()
  for note in ["Your note 5", "Your note 6"] { first.type(note, "3") }

  wait(15s)
  second = open_tab("/")
  second.click("Restore the tune")
  expect offers(first).is_empty()
  second.click("Undo")
  for tab in [first, second] {
    expect score(tab) == "711822918303711822716600"
    tab.reload()
    expect score(tab) == "711822918303711822716600"
  }
}

// Another window takes these steps while this one is frozen, and so hears of none of them.
fn unheard(tab: BrowserTab, steps: fn(BrowserTab)) {
  other = open_blank_tab(browser: "other")
  other.store(:local, "drafts", tab.stored(:local, "drafts"))
  other.visit("/")
  steps(other)
  tab.store(:local, "drafts", other.stored(:local, "drafts"), is_heard: false)
}

test "Undo doesn't overwrite a change that its window hasn't heard of" {
  tab = restore_waterhole()
  unheard(tab, other => other.type("Your note 5", "3"))
  tab.click("Undo")
  expect tab.has_text(css(".toast"), "Waterhole has been changed in another window.")
  tab.reload()
  expect score(tab) == "711822918300711822716600"
}

test "Undo brings back all that Restore forgot, even a change that its window hadn't heard of" {
  tab = open_tab("/")
  tab.type("Your note 2", "5")
  unheard(tab, other => other.type("Your note 5", "3"))
  tab.click("Restore the tune")
  tab.click("Undo")
  expect score(tab) == "711522918300711822716600"
}

type Missed = nothing | change | change_back | restore | change_to_gallop

test "Undo works just if the tune hasn't been changed since, however late its window hears" {
  set_time_limit(120s)
  missed = [each(Missed.all), each(Missed.all)]
  tab = restore_waterhole()
  unheard(tab, other => {
    for step in missed {
      other.click(if step == :change_to_gallop { "Gallop" } else { "Waterhole" })
      if step is :change | :change_to_gallop { other.type("Your note 5", "3") }
      if step == :change_back { other.type("Your note 5", "7") }
      if step == :restore and other.is_enabled("Restore the tune") {
        other.click("Restore the tune")
      }
    }
  })

  // It may hear of them all at once.
  if each(false, true) {
    saved = tab.stored(:local, "drafts")
    tab.store(:local, "drafts", none, is_heard: false)
    tab.store(:local, "drafts", saved)
    expect offers(tab).is_empty() == missed.has(:change)
  }

  if not offers(tab).is_empty() { tab.click("Undo") }
  tab.reload()
  expect score(tab) == match missed {
    [:change, :change_back | :restore] => "711822918700711822716600"
    else => if missed.has(:change) {
      "711822918300711822716600"
    } else {
      "711522918700711822716600"
    }
  }

  tab.click("Gallop")
  expect (tab.value("Your note 5") == "3") == missed.has(:change_to_gallop)
}

// The drawn sessions use one note of two tunes, so that their steps often meet.
table Piece | title: Str  | place: Int | bar: Int {
  waterhole | "Waterhole" | 1          | 8
  gallop    | "Gallop"    | 3          | 1
}

type OtherBar = Int where 3 <= it <= 5
type Move = change(OtherBar) | change_back | restore | change_and_restore(OtherBar) | undo | dismiss
data Turn { is_in_second: Bool, piece: Piece, move: Move, then_waits: Bool }
type Turns = List<Turn> where it.size <= 8

data Promise { window: Int, piece: Piece, forgotten: Int, until_s: Int }

// What she should have, by README.md's rule for Restore and its Undo.
data Model { bars: List<Int>, promises: List<Promise> = [], now_s: Int = 0 }

fn Model.set(edit self, piece: Piece, bar: Int) {
  if @bars[Int(piece)] != bar { @promises.retain(promise => promise.piece != piece) }
  @bars[Int(piece)] = bar
}

// These are much quicker than finding the controls by their labels.
const note_2 = ".step:nth-of-type(4) input"
const restore_button = ".parts .end"

fn choose(tab: BrowserTab, piece: Piece) {
  tab.press_in(css(".tunes button:nth-of-type({piece.place})"), "enter")
}

fn change(tab: BrowserTab, edit model: Model, piece: Piece, bar: Int) {
  tab.type(css(note_2), "{bar}")
  model.set(piece, bar)
}

fn restore(tab: BrowserTab, edit model: Model, window: Int, piece: Piece) {
  forgotten = model.bars[Int(piece)]
  if forgotten == piece.bar { return }
  tab.press_in(css(restore_button), "enter")
  model.set(piece, piece.bar)
  model.promises.push(Promise { window, piece, forgotten, until_s: model.now_s + 10 })
}

fn take_turn(tabs: [BrowserTab], edit model: Model, turn: Turn) {
  (window, piece) = (if turn.is_in_second { 1 } else { 0 }, turn.piece)
  tab = tabs[window]
  choose(tab, piece)
  match turn.move {
    :change(bar) => change(tab, edit model, piece, bar)
    :change_back => change(tab, edit model, piece, piece.bar)
    :restore => restore(tab, edit model, window, piece)
    :change_and_restore(bar) => {
      change(tab, edit model, piece, bar)
      restore(tab, edit model, window, piece)
    }
    :undo | :dismiss => if model.promises.find_where(open => open.piece == piece) is some(place) {
      used = model.promises.remove(place)
      press_on_offer(tabs[used.window], piece.title, if turn.move == :undo { "Undo" } else { "×" })
      if turn.move == :undo { model.set(piece, used.forgotten) }
    }
  }

  if turn.then_waits {
    wait(4s)
    now_s = model.now_s + 4
    model.now_s = now_s
    model.promises.retain(promise => promise.until_s > now_s)
  }
}

fn expect_tunes(tab: BrowserTab, model: Model) {
  for piece in Piece.all {
    choose(tab, piece)
    expect tab.value(css(note_2)) == "{model.bars[Int(piece)]}"
  }
}

test "whatever she does in two windows, each has just the offers and tunes that she's owed" (
  turns: Turns,
) {
  set_time_limit(120s)
  tabs = [open_tab("/"), open_tab("/")]
  var model = Model { bars: Piece.all.map(piece => piece.bar) }
  for turn in turns {
    take_turn(tabs, edit model, turn)
    for window, tab in tabs {
      owed = model.promises.filter(promise => promise.window == window)
      expect offers(tab) == owed.map(promise => "Restored {promise.piece.title}.").sorted()
    }

    expect_tunes(tabs[if turn.is_in_second { 0 } else { 1 }], model)
  }

  tabs[0].reload()
  expect_tunes(tabs[0], model)
}
