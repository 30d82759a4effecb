// Says when the browser is holding back the sound, as a phone does until her first touch has ended.
import ../sound/speaker { Speaker }

// Sound that's allowed takes a moment to start, too.
const longest_silence_ms = 500

// This is only drawn while the page is playing, so a pause starts it over.
pub view SilenceNotice() {
  var is_overdue = false

  task listen {
    var silent_since = speaker.clock_ms()
    loop {
      _ = await Window.next_frame()
      now = speaker.clock_ms()
      if not Speaker.is_held_back() { silent_since = now }
      @is_overdue = now - silent_since >= longest_silence_ms
    }
  }

  // The tap that it asks for may be anywhere on the page.
  task try_again {
    run while @is_overdue

    loop {
      await Window.wait_for(["pointerup"])
      _ = Speaker.switch_on()
    }
  }

  if @is_overdue {
    <p class="alert warning silence" role="alert">
      "No sound yet. Lift your finger, then tap once."
    </p>
  }
}
