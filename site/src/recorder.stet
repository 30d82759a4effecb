// Listens to what the speaker is given, and makes a take of it. It has no say in what's played.
import ./rules/notes { Strike }
import ./rules/recording { Recording }
import ./rules/takes { Take, is_in_time_order }
import ./shelf
import ./sound/speaker

var current: Recording? = none
var finished = List<Take>()

pub var elapsed_ms = 0
pub live is_recording = @current is not none

pub fn start(given: [Strike]) {
  proved require is_in_time_order(given)

  @current = Recording(speaker.clock_ms(), given)
  @elapsed_ms = 0
}

pub fn hear(strike: Strike) {
  if edit @current is some(running) { running.add(strike) }
}

pub fn stop() { finish(@current?.stop(speaker.clock_ms())) }

pub fn pause() { finish(@current?.pause(speaker.clock_ms())) }

fn finish(made: Take?) {
  @current = none
  if made is some(whole) { @finished.push(whole) }
}

task stop_when_full {
  run while @is_recording

  loop {
    _ = await Window.next_frame()
    now = speaker.clock_ms()
    running = @current else return
    @elapsed_ms = now - running.began
    if running.is_full(now) { stop() }
  }
}

// Saving can run other code, so it waits until whatever ended the recording is over.
task keep_finished {
  run while not @finished.is_empty()

  for made in replace(edit @finished, []) { shelf.keep(made) }
}
