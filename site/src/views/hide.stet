// The zebra's hide, on which the notes drift to the left inside their stripes.
import ../library
import ../rules/audition
import ../rules/mix
import ../rules/notes { Bar, Player }
import ../rules/stripes { Stripe }
import ../session
import ../session/performance
import ../session/replay
import ../spotlight
import ./shapes

const near_shadows = [-56.0, 56.0]
const far_shadows = [-96.0, 96.0]

// This many beats cover what's to come at the fastest speed.
const beats_ahead = 4

// The preview stops short of the last notes, so that its stripes run off the edge.
const preview_margin_ms = 400

// While another finger is on the instrument, a swipe doesn't scroll, but it still isn't a tap.
const tap_wobble_px = 15.0

pub view Hide() {
  live drift = shapes.now_x - shapes.x_of(session.now)

  <svg
    class="hide"
    viewBox="0 0 {shapes.width} {shapes.height}"
    preserveAspectRatio="xMaxYMid slice"
    role="img"
    aria-label="The latest notes, in {session.stripes.size.with_noun("stripe", "stripes")}"
  >
    <g class="drift" transform="translate({@drift} 0)">
      <Pattern stripes={session.stripes}/>
    </g>
    <rect
      class="future"
      x={shapes.now_x}
      width={shapes.width - shapes.now_x}
      height={shapes.height}
    />
    <line class="now" x1={shapes.now_x} x2={shapes.now_x} y2={shapes.height}/>
    if not replay.is_listening {
      <g class="cues" transform="translate({@drift} 0)"><Cues/></g>
    }
  </svg>
}

// Until she begins, the hide has a still picture of what the tune will become.
pub view Preview() {
  live found = audition.stripes_of(library.tune)
  live drift = shapes.width - shapes.x_of(audition.length_ms - preview_margin_ms)

  <svg
    class="hide"
    viewBox="0 0 {shapes.width} {shapes.height}"
    preserveAspectRatio="xMaxYMid slice"
    aria-hidden="true"
  >
    <g transform="translate({@drift} 0)">
      <Pattern stripes={@found}/>
    </g>
  </svg>
}

view Pattern(stripes: [Stripe]) {
  <g>
    for stripe in stripes key stripe.id { <Shadows stripe={stripe}/> }
  </g>
  <g>
    for stripe in stripes key stripe.id { <Band stripe={stripe}/> }
  </g>
}

view Shadows(stripe: Stripe) {
  <g class="shadows" class.behind={is_behind(stripe)} class.crowded={session.sounding.size > 2}>
    for i, offset in near_shadows key i { <path d={shapes.shadow(stripe.notes, offset)}/> }
    for i, offset in far_shadows key i {
      <path class="far" d={shapes.shadow(stripe.notes, offset)}/>
    }
  </g>
}

// A stripe will have moved by the end of a click, so it's the one that the pointer goes down on
// that's chosen. A mouse chooses it at once. A finger or a pen may be about to scroll, so it
// chooses as it lifts, unless it has strayed or the browser has taken it over.
view Band(stripe: Stripe) {
  live is_sounding = session.sounding.any(other => other.id == stripe.id)
  var tap: PointerEvent? = none

  fn choose() {
    if @is_sounding { spotlight.toggle(:stripe(stripe.id)) }
  }

  <g
    class="stripe"
    class.sounding={@is_sounding}
    class.forward={spotlight.highlight == :stripe(stripe.id)}
    class.behind={is_behind(stripe)}
    on.pointerdown={
      if event.button != 0 { return }
      if event.touch or event.pen { @tap = event } else { choose() }
    }
    on.pointermove={if @tap is some(start) and has_strayed(start, event) { @tap = none }}
    on.pointercancel={@tap = none}
    on.pointerup={if @tap.take()?.id == event.id { choose() }}
  >
    <path class="band" d={shapes.outline(stripe.notes)}/>
    for note in stripe.notes {
      <Dot
        at={note.at}
        bar={note.bar}
        player={note.player}
        is_faint={mix.loudness_of(note, spotlight.highlight) == :behind}
      />
    }
  </g>
}

fn has_strayed(start: PointerEvent, now: PointerEvent) -> Bool {
  now.id == start.id
    and (now.client_x - start.client_x).hypot(now.client_y - start.client_y) > tap_wobble_px
}

fn is_behind(stripe: Stripe) -> Bool { spotlight.highlight is :stripe(id) and id != stripe.id }

// Outlines show the partner's next notes, and the ones that her part suggests.
view Cues() {
  live coming = performance.duet.coming_beats(beats_ahead)

  for beat in @coming key beat.number {
    if beat.at > performance.duet.now {
      <Dot at={beat.at} bar={library.tune.partner_bar(beat.number)} player={:partner}/>
    }
    if beat.offbeat() >= performance.duet.now {
      <Dot at={beat.offbeat()} bar={library.tune.your_bar(beat.number)} player={:you}/>
    }
  }
}

// The players differ in shape as well as in color.
view Dot(at: Int, bar: Bar, player: Player, is_faint: Bool = false) {
  <g
    class="dot {player.name}"
    class.behind={is_faint}
    transform="translate({shapes.point(shapes.x_of(at), shapes.y_of(bar))})"
  >
    match player {
      :partner => <circle r="7.5"/>
      :you => <path d="M0,-9.5 9.5,0 0,9.5 -9.5,0Z"/>
    }
  </g>
}
