// Keeps the music's own time in step with the speaker's clock, through pauses.
import ../sound/speaker

// What the speaker's clock reads at `session.now`. A pause can put this slightly in the future.
pub var updated_at = 0

// Leaves out the time that was spent in a pause, and `notice_ms` more.
pub fn resume(notice_ms: Int) {
  @updated_at = max(@updated_at, speaker.clock_ms() + notice_ms)
}

// Follows the music, which has skipped ahead by this much.
pub fn skip(ms: Int) { @updated_at += ms }

// Returns how long it has been since the last tick.
pub fn tick() -> Int {
  elapsed = max(0, speaker.clock_ms() - @updated_at)
  @updated_at += elapsed
  elapsed
}
