// Dragging a tune's notes by finger, which has to leave other swipes to scroll the page.
import browser
import page { Rect }
import ../library
import ../rules/notes { Bar, bar_count }
import ../rules/tunes { Pulse }

// A swipe drags a note only if it starts in its column, this near to its center.
const reach_px = 24.0

// The notes that are being dragged by touch, by each finger's identifier.
var held = Map<Int, Pulse>()

pub fn take_hold(handle: EventHandle) {
  for finger in touch_of(handle).changed_touches {
    if note_near(finger, columns()) is some(pulse) { @held[finger.identifier] = pulse }
  }
}

// A move that can't be canceled is already scrolling the page.
pub fn drag(handle: EventHandle) {
  touch = touch_of(handle)
  if not touch.cancelable { return }
  for finger in touch.changed_touches {
    pulse = @held.get(finger.identifier) else continue
    touch.prevent_default()
    library.set_bar(pulse, bar_under(finger, columns()))
  }
}

pub fn let_go(handle: EventHandle) {
  for finger in touch_of(handle).changed_touches { @held.swap_remove(finger.identifier) }
}

fn touch_of(handle: EventHandle) -> TouchEvent {
  browser.event_of(handle)?.as<TouchEvent>() else panic("only a touch's handlers ask")
}

// `Parts` draws this behind the notes.
fn columns() -> Rect {
  page.rect("#columns") else panic("the notes are always drawn")
}

fn note_near(finger: Touch, box: Rect) -> Pulse? {
  (column_width, bar_height) = (box.width / F64(tunes.pulses), box.height / F64(bar_count))
  pulse = try Pulse.of(try ((finger.client_x - box.x) / column_width).floor().to_int())
  center_x = box.x + column_width * (F64(pulse) + 0.5)
  center_y = box.y + box.height - bar_height * (F64(library.tune.bars[pulse]) + 0.5)
  distance = (finger.client_x - center_x).hypot(finger.client_y - center_y)
  if distance <= reach_px { pulse } else { none }
}

// A finger that has gone past the highest or lowest bar leaves the note there.
fn bar_under(finger: Touch, box: Rect) -> Bar {
  bars_up = F64(bar_count) * (box.y + box.height - finger.client_y) / box.height
  bars_up.floor().to_int_clamped(0, bar_count - 1)
}
