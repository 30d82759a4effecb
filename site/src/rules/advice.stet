// What to suggest to her next.
import ./mix { Highlight }
import ./stripes { Stripe }

// Phantoms are still fragile below this speed.
const brisk = 360

pub table Advice | text: Str {
  join_in        | "Your partner leaves a gap after every note. Play as each diamond reaches the line."
  go_faster      | "So far there's nothing hidden. Keep playing in the gaps, and the pace will pick up."
  raise_speed    | "So far there's nothing hidden. Raise the speed until the leaps are too quick to follow."
  mix_ends       | "No phantom yet. One needs notes from both of you, at the same end of the xylophone."
  listen_on      | "No phantom just now. One needs notes from both of you, and is clearest at double speed."
  choose         | "A phantom! Choose its stripe to bring it forward. The faster you go, the clearer it gets."
  let_go         | "Neither of you is playing that tune. Choose it again to let go: can you still hear it?"
  plain_stripe   | "That stripe is louder now, but it isn't a phantom. Choose it again to let go."
  one_player     | "That's what one player really plays. Choose the player again to hear you both evenly."
}

pub data Scene {
  sounding: List<Stripe>,
  highlight: Highlight,
  speed: Int,
  is_speeding_up: Bool,
  is_take: Bool,
}

pub fn advise(scene: Scene) -> Advice {
  // She's told of a phantom just when there is one, and that it's the one she chose only if it is.
  claim (result == :choose)
    == (scene.highlight == :nothing and scene.sounding.any(stripe => stripe.kind == :phantom))
  claim (result == :let_go) == scene.sounding.any(
    stripe => stripe.kind == :phantom and scene.highlight == :stripe(stripe.id)
  )

  // While a take plays, she isn't told to play or to change the duet's speed.
  claim if scene.is_take { result is not :join_in | :go_faster | :raise_speed }

  phantoms = scene.sounding.filter(stripe => stripe.kind == :phantom)
  match scene.highlight {
    :player(_) => :one_player
    :stripe(id) => if phantoms.any(stripe => stripe.id == id) { :let_go } else { :plain_stripe }
    :nothing => if phantoms.is_empty() { toward_a_phantom(scene) } else { :choose }
  }
}

fn toward_a_phantom(scene: Scene) -> Advice {
  if scene.is_take { return :listen_on }
  if scene.sounding.all(stripe => stripe.notes_by(:you) == 0) { return :join_in }
  if scene.speed >= brisk { return :mix_ends }
  if scene.is_speeding_up { :go_faster } else { :raise_speed }
}
