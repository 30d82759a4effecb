test "a link is written the same way as ever, so that old ones still open" {
  strikes = [Strike { at: 0, bar: 7, player: :partner }, Strike { at: 550, bar: 8, player: :you }]
  music = Take.from_strikes(strikes) else panic("it's in order")
  expect write(music) == "aaaahaccgsz" and read("aaaahaccgsz") == music
}

test "a link is refused if it has no notes, a strange letter or notes out of order" {
  expect read(each("", "z", "aaaauz", "aaaaAz", "aaaahaaaqhz", "aaabhz", "aaaahaaachaaabhz"))
    is none
}

test "a link may have 1,000 notes and last 60 seconds, and no more" {
  expect read("aaaah".repeat(999) + "okgahz")?.length_ms() == 60_000
  expect read("aaaah".repeat(999) + "okgbhz") is none
  expect read("aaaah".repeat(1001) + "z") is none
}
