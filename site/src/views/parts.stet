// The two repeating parts, laid out so that she can see and change them.
import browser
import icons { Icon }
import page { Rect }
import ../library
import ../rules/notes { Bar, Player, bar_count }
import ../rules/tunes { Pulse, Tune }
import ../session
import ../session/performance
import ../session/scribe
import ./button { Button }
import ./transport { Switch }

// A swipe drags a note only if it starts in its column, this near to its center.
const reach_px = 24.0

// The notes that are being dragged by touch, by each finger's identifier.
var held = Map<Int, Pulse>()

pub view TunePicker() {
  <div class="tunes" role="group" aria-label="Tune">
    for index, listed_tune in library.menu.listed key index {
      <Button
        class="small"
        aria-pressed={listed_tune.entry == library.chosen}
        on.press={
          session.leave_take()
          library.choose(listed_tune.entry)
        }
      >
        {listed_tune.name}
      </Button>
    }
    <Button
      class="small"
      on.press={
        session.leave_take()
        library.invent()
      }
    >
      <Icon name={icons.dices}/>"Invent a tune"
    </Button>
  </div>
}

pub view Parts() {
  <section class="parts" aria-labelledby="parts-title">
    <header>
      <hgroup>
        <h2 id="parts-title">"What you're really playing"</h2>
        <p>
          "Twelve notes each, taking turns. Drag any note up or down, and hear the phantoms change."
        </p>
      </hgroup>
    </header>
    <div
      class="score"
      on.touchstart={take_hold(touch_of(event.handle))}
      on.touchmove={drag(touch_of(event.handle))}
      on.touchend={let_go(touch_of(event.handle))}
      on.touchcancel={let_go(touch_of(event.handle))}
    >
      <svg
        id="columns"
        viewBox="-0.5 -0.5 {tunes.pulses} {bar_count}"
        preserveAspectRatio="none"
        aria-hidden="true"
      >
        <polyline class="partner" points={contour(library.tune, 0)}/>
        <polyline class="you" points={contour(library.tune, 1)}/>
      </svg>
      for pulse, bar in library.tune.bars key pulse { <Step pulse={pulse} bar={bar}/> }
    </div>
    <div class="row">
      <Switch
        label="Write the bars I strike into my part"
        is_on={scribe.is_writing}
        on.flip={scribe.toggle_writing()}
      />
      <button class="end" disabled={not library.is_changed} on.click={library.restore()}>
        <Icon name={icons.rotate_ccw}/>"Restore the tune"
      </button>
      <button on.click={library.copy_link()}><Icon name={icons.link}/>"Copy a link"</button>
    </div>
  </section>
}

// The line that one player's mallet follows, through every other pulse.
fn contour(tune: Tune, first_pulse: Pulse) -> Text {
  var points = List<Text>()
  for pulse in first_pulse..tunes.pulses by 2 {
    points.push("{pulse},{bar_count - 1 - tune.bars[pulse]}")
  }

  points.join(" ")
}

live current_beat = performance.duet.beat.number.floor_mod(tunes.beats)

view Step(pulse: Pulse, bar: Bar) {
  live player: Player = if pulse % 2 == 0 { :partner } else { :you }

  <div class="step {@player.name}" class.current={session.has_begun and pulse / 2 == @current_beat}>
    <input
      type="range"
      aria-label="{if @player == :you { "Your" } else { "Partner's" }} note {pulse / 2 + 1}"
      aria-valuetext="Bar {bar + 1}"
      min="0"
      max={bar_count - 1}
      value={bar}
      on.input={library.set_bar(pulse, value)}
    />
    <span class="mark" style.bottom="{100 * bar / bar_count}%"></span>
  </div>
}

fn touch_of(handle: EventHandle) -> TouchEvent {
  browser.event_of(handle)?.as<TouchEvent>() else panic("only a touch's handlers ask")
}

fn columns() -> Rect {
  page.rect("#columns") else panic("the notes are always drawn")
}

fn take_hold(touch: TouchEvent) {
  for finger in touch.changed_touches {
    if note_near(finger, columns()) is some(pulse) { @held[finger.identifier] = pulse }
  }
}

// A move that can't be canceled is already scrolling the page.
fn drag(touch: TouchEvent) {
  if not touch.cancelable { return }
  for finger in touch.changed_touches {
    pulse = @held.get(finger.identifier) else continue
    touch.prevent_default()
    library.set_bar(pulse, bar_under(finger, columns()))
  }
}

fn let_go(touch: TouchEvent) {
  for finger in touch.changed_touches { @held.swap_remove(finger.identifier) }
}

fn note_near(finger: Touch, box: Rect) -> Pulse? {
  (column_width, bar_height) = (box.width / F64(tunes.pulses), box.height / F64(bar_count))
  pulse = try Pulse.of(try ((finger.client_x - box.x) / column_width).floor().to_int())
  center_x = box.x + column_width * (F64(pulse) + 0.5)
  center_y = box.y + box.height - bar_height * (F64(library.tune.bars[pulse]) + 0.5)
  distance = (finger.client_x - center_x).hypot(finger.client_y - center_y)
  if distance <= reach_px { pulse } else { none }
}

// A finger that has gone past the highest or lowest bar leaves the note there.
fn bar_under(finger: Touch, box: Rect) -> Bar {
  bars_up = F64(bar_count) * (box.y + box.height - finger.client_y) / box.height
  bars_up.floor().to_int_clamped(0, bar_count - 1)
}
