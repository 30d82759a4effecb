// The two repeating parts, laid out so that she can see and change them.
import icons { Icon }
import ../library
import ../rules/notes { Bar, Player, bar_count }
import ../rules/tunes { Pulse, Tune }
import ../session
import ../session/performance
import ../session/scribe
import ./dragging
import ./switch { Switch }

pub view Parts() {
  <section class="panel parts" aria-labelledby="parts-title">
    <header>
      <hgroup>
        <h2 id="parts-title">"What you're really playing"</h2>
        <p>
          "Twelve notes each, taking turns. Drag any note up or down, and hear the phantoms change."
        </p>
      </hgroup>
    </header>
    <div
      class="score"
      on.touchstart={dragging.take_hold(event.handle)}
      on.touchmove={dragging.drag(event.handle)}
      on.touchend={dragging.let_go(event.handle)}
      on.touchcancel={dragging.let_go(event.handle)}
    >
      <svg
        id="columns"
        viewBox="-0.5 -0.5 {tunes.pulses} {bar_count}"
        preserveAspectRatio="none"
        aria-hidden="true"
      >
        <polyline class="partner" points={contour(library.tune, 0)}/>
        <polyline class="you" points={contour(library.tune, 1)}/>
      </svg>
      for pulse, bar in library.tune.bars key pulse { <Step pulse={pulse} bar={bar}/> }
    </div>
    <div class="row">
      <Switch
        label="Write the bars I strike into my part"
        is_on={scribe.is_writing}
        on.flip={scribe.toggle_writing()}
      />
      <button class="end" disabled={not library.is_changed} on.click={library.restore()}>
        <Icon name={icons.rotate_ccw}/>"Restore the tune"
      </button>
      <button on.click={library.copy_link()}><Icon name={icons.link}/>"Copy a link"</button>
    </div>
  </section>
}

// The line that one player's mallet follows, through every other pulse.
fn contour(tune: Tune, first_pulse: Pulse) -> Text {
  var points = List<Text>()
  for pulse in first_pulse..tunes.pulses by 2 {
    points.push("{pulse},{bar_count - 1 - tune.bars[pulse]}")
  }

  points.join(" ")
}

live current_beat = performance.duet.beat.number.floor_mod(tunes.beats)

view Step(pulse: Pulse, bar: Bar) {
  live player: Player = if pulse % 2 == 0 { :partner } else { :you }

  <div class="step {@player.name}" class.current={session.has_begun and pulse / 2 == @current_beat}>
    <input
      type="range"
      aria-label="{if @player == :you { "Your" } else { "Partner's" }} note {pulse / 2 + 1}"
      aria-valuetext="Bar {bar + 1}"
      min="0"
      max={bar_count - 1}
      value={bar}
      on.input={library.set_bar(pulse, value)}
    />
    <span class="mark" style.bottom="{100 * bar / bar_count}%"></span>
  </div>
}
