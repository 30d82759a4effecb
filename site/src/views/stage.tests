import test_tabs { BoundingBox, BrowserTab, css, wait }
import ../helpers/fake_speaker { FakeSpeaker, heard, heard_after }
import ../helpers/openers { open_touch_screen }
import ../helpers/readers { is_whole }
import ../helpers/take_steps { link_to, record_tap }
import ../rules/notes { Strike }
import ../sound/speaker { Speaker }

with test_tabs, Speaker = FakeSpeaker {}

fn open_with_take(width: Int, height: Int) -> BrowserTab {
  tab = open_touch_screen(width, height)
  record_tap(tab, "a")
  tab
}

fn hide(tab: BrowserTab) -> BoundingBox { tab.bounding_box(css(".hide")) }

fn is_in_view(box: BoundingBox, window_height: Int) -> Bool {
  box.y >= 0.0 and box.y + box.height <= F64(window_height)
}

// Leaves the hide's lower edge this far below the top of the window, to the next whole pixel.
fn scroll_hide_to(tab: BrowserTab, bottom: F64) {
  box = hide(tab)
  tab.scroll_by(css(".coach"), 0.0, (box.y + box.height - bottom).ceil())
  wait(500ms)
  expect bottom - 1.0 < hide(tab).y + box.height <= bottom
}

type Press = click | tap | enter

fn choose(tab: BrowserTab, press: Press) {
  match press {
    :click => tab.click("Take 1")
    :tap => tab.tap("Take 1")
    :enter => tab.press_in("Take 1", "enter")
  }
}

test "choosing a take with the hide out of sight plays it, with the whole hide in view" {
  set_time_limit(120s)
  (width, height, bottom) = each((390, 700, -150.0), (1280, 800, 0.0))
  tab = open_with_take(width, height)
  expect is_whole(tab, "Even out my timing", F64(width))
    and not tab.overflows_horizontally(css("html"))

  // After a reload, the hide takes the preview's place as the take is chosen.
  if each(false, true) { tab.reload() }
  scroll_hide_to(tab, bottom)
  expect is_in_view(tab.bounding_box("Take 1"), height)
  choose(tab, each(Press.all))
  wait(100ms)
  expect is_in_view(hide(tab), height) and is_in_view(tab.bounding_box(css("[role=timer]")), height)
  wait(1s)
  expect heard_after(1) == [(0, 0)]
}

test "nothing scrolls if any of the hide is showing" {
  set_time_limit(120s)
  (width, height, bottom) = each((1280, 800, 300.0), (1280, 800, 2.0), (390, 844, 2.0))
  tab = open_with_take(width, height)
  scroll_hide_to(tab, bottom)
  at_first = hide(tab)
  expect is_in_view(tab.bounding_box("Take 1"), height)
  tab.click("Take 1")
  wait(1s)
  expect hide(tab) == at_first and heard().size == 2
}

test "the pace and the switch start a take over without scrolling" {
  set_time_limit(120s)
  tab = open_with_take(390, 700)
  tab.click("Take 1")
  wait(1s)
  tab.scroll_by("Take 1", 0.0, -2000.0)
  wait(500ms)
  scroll_hide_to(tab, -100.0)
  at_first = hide(tab)
  for target in ["Double speed", "Even out my timing"] {
    tab.click(target)
    wait(1s)
  }

  expect hide(tab) == at_first and heard().size == 4
}

test "the touch that chooses a take doesn't also press what scrolls under her finger" {
  set_time_limit(120s)
  tab = open_with_take(390, 700)
  target = tab.bounding_box(each("Partner", "Play", "Record"))
  row = tab.bounding_box("Take 1")

  // The hide comes to rest 12 pixels from the top, and the target is then where the take is now.
  top = hide(tab).y - 12.0
  scroll_hide_to(tab, hide(tab).y + hide(tab).height - (row.y - (target.y - top)))
  tab.finger_down("Take 1", max(target.x, row.x) + 12.0 - row.x, 12.0)
  tab.finger_up()
  wait(100ms)
  expect is_in_view(hide(tab), 700) and tab.is_visible("Pause")
  expect tab.attribute("Take 1", "aria-pressed") == "true"
  expect tab.attribute("Partner", "aria-pressed") == "false"
}

// Her partner strikes bar 7, she strikes bar 8 half a second later, and then the partner bar 1.
fn shared_link() -> Text {
  link_to([
    Strike { at: 0, bar: 7, player: :partner },
    Strike { at: 500, bar: 8, player: :you },
    Strike { at: 1000, bar: 1, player: :partner },
  ])
}

// Touches whichever button says Play and is wholly in view, without scrolling to it.
fn touch_play_in_view(tab: BrowserTab, window_height: Int) {
  in_view =
    tab.bounding_boxes(css("button", text: "Play")).filter(it => is_in_view(it, window_height))
  expect not in_view.is_empty()
  (button, main) = (in_view[0], tab.bounding_box(css("main")))
  tab.finger_down(css("main"), button.x + 12.0 - main.x, button.y + 12.0 - main.y)
  tab.finger_up()
}

fn expect_plays_in_view(tab: BrowserTab, window_height: Int) {
  earlier = heard().size
  wait(1s)
  expect is_in_view(hide(tab), window_height) and heard().size == earlier
  touch_play_in_view(tab, window_height)
  for _ in 0..3 {
    wait(500ms)
    expect is_in_view(hide(tab), window_height)
  }

  expect heard_after(earlier) == [(0, 7), (500, 8), (1000, 1)]
}

test "a shared take opens in silence, with the whole hide and a Play button in view" {
  set_time_limit(120s)
  (width, height) = each((320, 568), (360, 640), (390, 700))
  tab = open_touch_screen(width, height)
  tab.visit(shared_link())
  wait(1s)
  expect heard().is_empty()
  expect_plays_in_view(tab, height)
}

test "in any upright window, whenever a shared take asks for Play, that's in view with the hide" {
  set_time_limit(120s)

  // These are the narrowest, the squarest, and those on each side of the change of layout.
  (width, height) = each((320, 568), (568, 568), (832, 832), (833, 833), (1300, 1300))
  tab = open_touch_screen(width, height)

  // The tunes that she has changed are listed above the hide, and push it down.
  for _ in 0..each(0, 14) {
    tab.press_in(css(".tunes button:last-child"), "enter")
    tab.press_in(css(".step:nth-of-type(2) input"), "home")
    tab.press("up")
    tab.press("end")
  }

  tab.visit(shared_link())

  // It asks as it opens, and again when it has ended.
  for _ in 0..2 {
    expect tab.has_text(css(".coach"), "Press Play")
    expect_plays_in_view(tab, height)
  }
}
