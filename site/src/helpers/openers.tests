// Helpers that open the page. A lower frame rate makes a long test quicker.
import test_tabs { BrowserTab, open_blank_tab, open_tab }

// Opens it with both parts playing. The first note is at 400 ms, and at the speed of 500 the rest
// follow every 120 ms.
pub fn open_playing(
  address: Str = "/",
  tune: Str? = none,
  speed: Int = 500,
  is_recording: Bool = false,
  frame_rate: Int = 60,
  browser: Str = "tab",
) -> BrowserTab {
  tab = open_tab(address, browser: browser)
  tab.set_frame_rate(frame_rate)
  if tune is some(name) { tab.click(name) }
  tab.type("Speed", "{speed}")
  if is_recording { tab.click("Record") }
  tab.click("Play my part for me")
  tab
}

pub fn open_touch_screen(width: Int, height: Int, frame_rate: Int = 20) -> BrowserTab {
  tab = open_blank_tab()
  tab.add_touch_screen()
  tab.resize(width, height)
  tab.visit("/")
  tab.set_frame_rate(frame_rate)
  tab
}
