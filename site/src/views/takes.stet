// Her takes, and what the page is doing with one.
import icons { Icon }
import ../recorder
import ../shelf { Listed }

pub view Takes() {
  <section class="takes" aria-labelledby="takes-title">
    <header>
      <hgroup>
        <h2 id="takes-title">"Your takes"</h2>
        <p>"Record what your hands can manage, and hear it back twice as fast."</p>
      </hgroup>
    </header>
    <ul tabindex="-1">
      for entry in shelf.listed { <Row entry={entry}/> }
    </ul>
  </section>
}

view Row(entry: Listed) {
  <li>
    <strong>{entry.name}</strong>
    <small>
      "{entry.music.strikes.size.with_noun("note", "notes")}, "
      "{seconds(entry.music.length_ms())} seconds"
    </small>
    <button class="ghost icon" aria-label="Delete {entry.name}" on.click={shelf.delete(entry.id)}>
      <Icon name={icons.trash_2}/>
    </button>
  </li>
}

// This lies over the hide, so that it moves nothing under her fingers.
pub view TakeBadge() {
  if recorder.is_recording {
    <p class="take-badge recording" role="timer">"Recording, {recorder.elapsed_ms / 1000} s"</p>
  }
}

fn seconds(ms: Int) -> Text {
  tenths = (ms + 50) / 100
  "{tenths / 10}.{tenths % 10}"
}
