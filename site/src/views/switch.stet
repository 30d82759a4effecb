// A switch, which isn't a checkbox, since that needs the space bar, which belongs to the
// instrument.
import ./button { Button }

pub view Switch(label: Str, is_on: Bool, on.flip) {
  <Button class="ghost switch" role="switch" aria-checked={is_on} on.press={on.flip()}>
    <span class="track"></span>
    {label}
  </Button>
}
