import test_tabs { BrowserTab, css, open_tab, wait }
import ../helpers/fake_speaker { FakeSpeaker, heard }
import ../helpers/openers { open_playing }
import ../helpers/readers { stripe_names }
import ../sound/speaker { Speaker }

with test_tabs, Speaker = FakeSpeaker {}

fn is_told(tab: BrowserTab, words: Str) -> Bool { tab.has_text(css(".coach"), words) }

test "the advice leads from the first note to a phantom" {
  tab = open_tab("/")
  tab.click("Start slowly")
  expect not tab.is_visible("Start slowly")
  wait(800ms)
  expect is_told(tab, "leaves a gap")
  tab.key_down("space")
  wait(3s)
  expect is_told(tab, "the pace will pick up") and stripe_names(tab) == ["Single stripe"]
  wait(17s)
  expect is_told(tab, "A phantom!")
  tab.press("1")
  expect is_told(tab, "can you still hear it?")
  tab.click("Partner")
  expect is_told(tab, "what one player really plays")
  tab.press("p")
  expect is_told(tab, "Paused")
}

test "someone who just listens hears phantoms within ten seconds" {
  tab = open_tab("/")
  tab.click("Just listen")
  wait(10s)
  expect stripe_names(tab) == ["High phantom", "Low phantom"]
  expect heard()[..4].map(note => note.1) == [7, 1, 1, 8]
}

test "the advice doesn't promise a speed or a phantom that won't come" {
  tab = open_tab("/")
  tab.click("Speed up as I play")
  tab.press("space")
  expect is_told(tab, "Raise the speed")
  tab.press("1")
  expect is_told(tab, "it isn't a phantom")
}

test "at speed, she's told what a phantom needs until there is one" {
  tab = open_playing()
  wait(500ms)
  expect is_told(tab, "No phantom yet")
  expect tab.texts(css(".timing")) == ["Being played for you"]
}
