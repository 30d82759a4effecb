import test_tabs { css, open_tab, wait }
import ./helpers/fake_speaker { FakeSpeaker, heard }
import ./helpers/openers { open_playing }
import ./helpers/readers { dots, speed }

with test_tabs, Speaker = FakeSpeaker {}

test "the partner's notes are drawn by their time and pitch, with the next ones ahead" {
  tab = open_tab("/")
  tab.click("Play")
  wait(2200ms)
  expect dots(tab, ".stripe") == ["96,118", "288,316", "480,283"]
  expect tab.count(css(".stripe .dot.partner")) == 3
  expect dots(tab, ".cues")[..2] == ["576,283", "672,52"]
}

test "a note is on the line as it sounds, inside its stripe" {
  tab = open_tab("/")
  tab.click("Play")
  wait(400ms)
  tab.click("Pause")
  expect dots(tab, ".stripe") == ["96,118"]
  expect tab.attribute(css(".drift"), "transform") == "translate(714 0)"
  expect tab.attribute(css(".cues"), "transform") == "translate(714 0)"
  expect tab.attribute(css(".now"), "x1") == "810"
  outline = tab.attribute(css(".band"), "d") else ""
  expect outline.contains(" 96,91 ") and outline.contains(" 96,145 ")
}

test "fast notes are drawn in a low stripe and a high one" {
  tab = open_playing()
  wait(1050ms)
  expect dots(tab, ".stripe:nth-of-type(1)") == ["96,118", "182.4,85", "268.8,52"]
  expect dots(tab, ".stripe:nth-of-type(2)") == ["124.8,316", "153.6,316", "211.2,283", "240,283"]
}

test "nothing moves during a pause, and hiding the tab pauses" {
  tab = open_tab("/")
  tab.click("Play")
  wait(1s)
  if each(true, false) {
    tab.click("Pause")
  } else {
    tab.hide()
    tab.show()
  }

  drift = tab.attribute(css(".drift"), "transform")
  wait(10s)
  expect tab.attribute(css(".drift"), "transform") == drift
  tab.click("Play")
  wait(500ms)
  expect dots(tab, ".stripe").size == 2
}

test "the speed rises as the gaps are filled, until she sets it herself" {
  tab = open_tab("/")
  tab.click("Play my part for me")
  wait(2100ms)
  expect speed(tab) == "160"
  tab.type("Speed", "300")
  wait(2s)
  expect speed(tab) == "300"
  tab.click("Speed up as I play")
  wait(800ms)
  expect speed(tab) == "310"
}

test "the page is silent until it's started, and then the two parts interlock evenly" {
  tab = open_tab("/")
  tab.type("Speed", "500")
  wait(2s)
  expect heard().is_empty()
  tab.click("Play my part for me")
  wait(850ms)
  expect heard() == [(0, 7), (120, 1), (240, 1), (360, 8), (480, 2)]
}

test "a browser without sound says so, and still draws" {
  works = each(true, false)
  Speaker.switch_on.answer_next(works)
  tab = open_tab("/")
  tab.click("Play")
  wait(1s)
  expect tab.has_text(css("main"), "can't make sound") == not works
  expect dots(tab, ".stripe").size == 1
}

test "the page fits a phone, and the pad stays put as stripes and advice change" {
  set_time_limit(120s)
  tab = open_tab("/")
  tab.resize(each(340, 1280), 800)
  tab.type("Speed", "500")
  pad = tab.bounding_box("Your next note")
  tab.key_down("space")
  wait(2s)
  tab.key_up("space")
  expect tab.is_visible("High phantom") and tab.bounding_box("Your next note") == pad
  expect not tab.overflows_horizontally(css("html"))
}

test "random use never breaks the page" {
  set_time_limit(180s)
  open_tab("/").run_random_steps(30)
}

test "Just listen starts at 190, and the speed then rises" {
  tab = open_tab("/")
  tab.click("Just listen")
  expect speed(tab) == "190"
  wait(3s)
  expect speed(tab) == "210"
}

test "Just listen keeps a speed that she has set" {
  tab = open_tab("/")
  tab.type("Speed", "120")
  tab.click("Just listen")
  expect speed(tab) == "120"
  wait(3s)
  expect speed(tab) == "120" and heard().size == 6
}
