// Her takes, and what the page is doing with one.
import icons { Icon }
import ../recorder
import ../rules/playback { Pace }
import ../session
import ../session/replay
import ../shelf { ListedTake }
import ./button { Button }
import ./stage
import ./switch { Switch }

live heard_ms = max(0, session.now)

pub view Takes() {
  <section class="panel takes" aria-labelledby="takes-title">
    <header>
      <hgroup>
        <h2 id="takes-title">"Your takes"</h2>
        <p>"Record what your hands can manage, and hear it back twice as fast."</p>
      </hgroup>
      if not shelf.listed.is_empty() { <Deck/> }
    </header>
    <ul tabindex="-1">
      for listed_take in shelf.listed { <Row listed_take={listed_take}/> }
    </ul>
  </section>
}

view Deck() {
  <div class="deck">
    <div class="picker" role="group" aria-label="Pace">
      for pace in Pace.all {
        <Button class="small" aria-pressed={pace == replay.pace} on.press={session.set_pace(pace)}>
          {pace.label}
        </Button>
      }
    </div>
    <Switch label="Even out my timing" is_on={replay.is_evened} on.flip={session.toggle_evening()}/>
    <Button class="small" disabled={not replay.is_listening} on.press={session.leave_take()}>
      "Back to playing"
    </Button>
  </div>
}

view Row(listed_take: ListedTake) {
  live is_chosen = replay.chosen?.id == listed_take.id

  <li>
    <Button
      class="ghost listen"
      aria-label={listed_take.name}
      aria-describedby="size-{listed_take.id}"
      aria-pressed={@is_chosen}
      on.press={
        session.listen_to(listed_take)
        stage.scroll_if_none_shows()
      }
      // The click that follows a touch can come late, and land on whatever has scrolled under her
      // finger.
      on.touchend.prevent={}
    >
      <strong>{listed_take.name}</strong>
      <small id="size-{listed_take.id}">
        "{listed_take.music.strikes.size.with_noun("note", "notes")}, "
        "{seconds(listed_take.music.length_ms())} seconds"
      </small>
    </Button>
    <button
      class="ghost small"
      aria-label="Copy a link to {listed_take.name}"
      on.click={shelf.copy_link(listed_take)}
    >
      <Icon name={icons.link}/>"Copy a link"
    </button>
    if listed_take.id != shelf.shared?.id {
      <button
        class="ghost icon"
        aria-label="Delete {listed_take.name}"
        on.click={shelf.delete(listed_take.id)}
      >
        <Icon name={icons.trash_2}/>
      </button>
    }
    if @is_chosen {
      <progress aria-label="How far along" max={max(1, replay.length_ms)} value={@heard_ms}/>
    }
  </li>
}

// This lies over the hide, so that it moves nothing under her fingers.
pub view TakeBadge() {
  if recorder.is_recording {
    <p class="take-badge recording" role="timer">"Recording, {recorder.elapsed_ms / 1000} s"</p>
  } else if replay.chosen is some(chosen) {
    <p class="take-badge" role="timer">
      "{chosen.name}, {seconds(@heard_ms)} of {seconds(replay.length_ms)} s"
    </p>
  }
}

// Someone who has opened a link may not have the other Play in view. This one lies where the hide
// is empty, ahead of the notes.
pub view PlayShared() {
  if shelf.shared is some(shared) and replay.chosen?.id == shared.id and not session.is_playing {
    <button
      class="primary play-shared"
      aria-label="Play {shared.name}"
      on.click={session.toggle_playing()}
    >
      <Icon name={icons.play}/>"Play"
    </button>
  }
}

// Her own tunes are listed above the hide, and may have pushed some of it out of sight.
task show_shared_take {
  run while shelf.shared is not none

  stage.scroll_unless_all_shows()
}

fn seconds(ms: Int) -> Text {
  tenths = (ms + 50) / 100
  "{tenths / 10}.{tenths % 10}"
}
