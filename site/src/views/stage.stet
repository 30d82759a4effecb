// The hide's place on the page, which may have been scrolled out of sight.
import browser

// It's a port so that a test that isn't about scrolling needs no layout, which is slow.
pub port Sight {
  shows_any_of_stage() -> Bool
}

var frame: HTMLElement? = none

pub view Stage(children: view()) {
  <div class="stage" id="stage" on.mount={@frame = element}>children()</div>
}

// This and the next both bring in the whole hide. This one waits a frame, so that the press that
// asked for it ends where it began.
pub action scroll_if_none_shows() {
  skip if running

  _ = await Window.next_frame()
  if not Sight.shows_any_of_stage() { Window.scroll_into_view("stage") }
}

// This one waits a frame, so that the page has been laid out.
pub action scroll_unless_all_shows() {
  skip if running

  _ = await Window.next_frame()
  Window.scroll_into_view("stage")
}

pub data WindowSight {}

pub WindowSight is Sight {
  fn shows_any_of_stage(self) -> Bool {
    box = (stage.frame else panic("the stage is always drawn")).get_bounding_client_rect()
    box.bottom > 0.0 and box.top < F64(Window.size().1)
  }
}
