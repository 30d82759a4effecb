import test_tabs { css, open_tab, wait }
import ../helpers/fake_speaker { FakeSpeaker, heard }
import ../helpers/openers { open_playing }
import ../helpers/readers { is_whole, score, stripe_names }
import ../sound/speaker { Speaker }

with test_tabs, Speaker = FakeSpeaker {}

test "another tune is shown and played" {
  tab = open_playing()
  tab.click("Three foals")
  wait(3s)
  expect score(tab) == "840951804915840941850419"
  expect heard()[..4].map(note => note.1) == [8, 4, 0, 9]
  expect stripe_names(tab) == ["High phantom", "Middle phantom", "Low phantom"]
  expect tab.name_of(css(".current.you input")) == "Your note 11"
}

test "a moved note is played, and is kept until the tune is restored" {
  tab = open_playing()
  expect tab.is_disabled("Restore the tune")
  tab.type("Your note 2", "5")
  wait(700ms)
  expect heard().map(note => note.1) == [7, 1, 1, 5]
  tab.click("Gallop")
  tab.click("Waterhole")
  expect score(tab) == "711522918700711822716600"
  expect tab.attribute(css("polyline.you"), "points")
    == "1,8 3,4 5,7 7,8 9,2 11,9 13,8 15,1 17,7 19,8 21,3 23,9"
  expect tab.attribute(css("polyline.partner"), "points")
    == "0,2 2,8 4,7 6,0 8,1 10,9 12,2 14,8 16,7 18,2 20,3 22,9"
  tab.click("Restore the tune")
  expect score(tab) == "711822918700711822716600"
}

test "a note follows the pointer that drags it" {
  tab = open_tab("/")
  tab.point_at("Your note 1", 20.0, 136.0)
  tab.pointer_down()
  tab.point_at("Your note 1", 20.0, 24.0)
  tab.pointer_up()
  expect tab.value("Your note 1") == "8"
  expect tab.attribute(css(".step:nth-of-type(2) .mark"), "style") == "bottom: 80%;"
}

test "the bars that she strikes go into her part only when she asks" {
  tab = open_tab("/")
  tab.click("Play")
  wait(800ms)
  tab.press("h")
  tab.click("Write the bars I strike into my part")
  wait(800ms)
  tab.key_down("g")
  wait(900ms)
  expect score(tab) == "711424918700711822716600"
}

test "an invention has phantoms, and replaces the last one unless she changed that" {
  tab = open_playing()
  tab.click("Invent a tune")
  first = score(tab)
  tab.click("Invent a tune")
  expect score(tab) != first
  tab.type("Your note 1", "4")
  tab.click("Invent a tune")
  expect tab.texts(css(".tunes [aria-pressed]"))[4..] == ["Invention 2", "Invention 3"]
  wait(4s)
  expect stripe_names(tab) == ["High phantom", "Low phantom"]
}

test "a link carries a changed tune to a friend" {
  tab = open_tab("/")
  tab.type("Partner's note 1", "9")
  tab.click("Copy a link")
  expect tab.texts(css(".toast > span")) == ["Copied a link to this tune."]
  (_, query) = (tab.copied() else "").cut('?')
  expect query == "tune=911822918700711822716600"
  friend = open_tab("/?{query else ""}", browser: "phone")
  expect score(friend) == "911822918700711822716600"
  expect friend.attribute("Shared tune", "aria-pressed") == "true"
}

test "a damaged link is explained, and the page still has a tune" {
  tab = open_tab("/?tune={each("", "9118", "91182291870071182271660x")}")
  expect tab.has_text(css(".toast"), "couldn't be read")
  expect score(tab) == "711822918700711822716600"
}

test "on a phone, every tune and Invent a tune can be read without scrolling sideways" {
  set_time_limit(120s)
  tab = open_tab("/?tune=911822918700711822716600")
  tab.resize(390, 800)
  tab.click("Invent a tune")
  for name in ["Waterhole", "Three foals", "Shared tune", "Invention 1", "Invent a tune"] {
    expect is_whole(tab, name, 390.0)
  }

  expect not tab.overflows_horizontally(css(".tunes, html"))
}
