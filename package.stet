stet 56 sha384:658c0ceddce032c2ec93ad0d6c2df790ca35b82e3f3ce2910de0543e517042ed50e513aa28f6096ac7d51be6bb79e9c1

// The sites that the page may load from or send to. It checks each address against this as it runs (stet doc NEEDS, Pages).
limits site
  may connect to self

  // Highlighting can't change a note, since the code that chooses and times notes can't see it.
  only site/src/views/chooser, site/src/views/coach, site/src/views/hide may use site/src/spotlight.stet except site/src/spotlight.toggle, site/src/spotlight.strike
  only site/src/keyboard, site/src/views/xylophone may use site/src/session.tap, site/src/session.press

  // And the code that can see it may only look at the session and the tunes.
  only site/src/keyboard, site/src/views/guide, site/src/views/takes, site/src/views/transport, site/src/views/tune_picker, site/src/views/xylophone may use site/src/session.stet except site/src/session.woven, site/src/session.now, site/src/session.stripes, site/src/session.sounding, site/src/session.is_playing, site/src/session.has_begun, site/src/session.has_sound
  only site/src/session, site/src/session/, site/src/keyboard, site/src/views/parts, site/src/views/takes, site/src/views/transport, site/src/views/xylophone may use site/src/session/ except site/src/session/performance.duet, site/src/session/replay.chosen, site/src/session/replay.is_listening
  only site/src/session/scribe, site/src/views/dragging, site/src/views/parts, site/src/views/tune_picker may use site/src/library.stet except site/src/library.tune
  only site/src/session, site/src/session/performance may use site/src/recorder.stet except site/src/recorder.is_recording, site/src/recorder.elapsed_ms
  only site/src/views/parts may use site/src/views/dragging.stet
  only site/src/app may use site/src/keyboard.key_down, site/src/keyboard.key_up

  // Even the controls have to go through session.stet to start, stop or strike anything.
  only site/src/session may use site/src/session/performance.stet except site/src/session/performance.duet, site/src/session/performance.is_hands_free, site/src/session/performance.set_speed, site/src/session/performance.toggle_speeding_up
  only site/src/session may use site/src/session/replay.stet except site/src/session/replay.chosen, site/src/session/replay.is_listening, site/src/session/replay.length_ms, site/src/session/replay.pace, site/src/session/replay.is_evened
  only site/src/session, site/src/session/ may use site/src/session/clock.stet, site/src/session/fingers.press, site/src/session/fingers.lift, site/src/session/scribe.hear

  // Deleting the take that's playing pauses the page, so that code can't use the shelf either. Nor
  // can it go round these lines by writing to storage, pressing a button or reloading.
  only site/src/recorder, site/src/session, site/src/views/takes may use site/src/shelf.stet
  only site/src/library, site/src/shelf may use Storage, site/src/sharing.stet
  only site/src/library, site/src/sharing, site/src/shelf may use Nav
  nobody may use Navigation, Window.click_match

ui site/
