// The list of tunes, in the page's header.
import icons { Icon }
import ../library
import ../session
import ./button { Button }

pub view TunePicker() {
  <div class="picker tunes" role="group" aria-label="Tune">
    for index, listed_tune in library.menu.listed key index {
      <Button
        class="small"
        aria-pressed={listed_tune.entry == library.chosen}
        on.press={
          session.leave_take()
          library.choose(listed_tune.entry)
        }
      >
        {listed_tune.name}
      </Button>
    }
    <Button
      class="small"
      on.press={
        session.leave_take()
        library.invent()
      }
    >
      <Icon name={icons.dices}/>"Invent a tune"
    </Button>
  </div>
}
