// A button that she can press with one hand while the other plays.

// A browser sends no click for a touch that overlaps another. So a touch counts as it lifts, and
// the click that may follow it doesn't.
pub view Button(on.press, children: view(), ...button) {
  var was_touched = false

  <button
    ...
    on.pointerdown={@was_touched = false}
    on.keydown={@was_touched = false}
    on.pointerup={
      is_inside = 0.0 <= event.x <= event.width and 0.0 <= event.y <= event.height
      @was_touched = event.touch and is_inside
      if @was_touched { on.press() }
    }
    on.click={
      if not @was_touched { on.press() }
      @was_touched = false
    }
  >
    children()
  </button>
}
