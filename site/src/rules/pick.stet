// What she has picked to bring forward, and which stripe that is as the stripes come and go.
import ./mix { Highlight }
import ./notes { Player }
import ./stripes { Stripe }

// A slip can end a melody's stripe, or send it off after another melody. So a melody is known by
// the pitch that its stripe had when she chose it, and the stripe that it's on only settles ties.
pub type Pick = nothing | player(Player) | melody(pitch: Int, on_stripe: Int)

spec fn is_nearest(stripe: Stripe, pitch: Int, listed: [Stripe]) -> Bool {
  every other in listed {
    (stripe.pitch() - pitch).abs() <= (other.pitch() - pitch).abs()
  }
}

pub fn Pick.highlight(self, listed: [Stripe]) -> Highlight {
  claim if self == :nothing { result == :nothing }
  claim if self is :player(player) { result == :player(player) }

  // A melody stays where it is if no stripe is nearer, and else takes the first of the nearest.
  claim if self is :melody(pitch, on_stripe) and not listed.is_empty() {
    if any stripe in listed { stripe.id == on_stripe and is_nearest(stripe, pitch, listed) } {
      result == :stripe(on_stripe)
    } else {
      any place in 0..listed.size {
        result == :stripe(listed[place].id)
          and is_nearest(listed[place], pitch, listed)
          and every higher in listed[..place] { not is_nearest(higher, pitch, listed) }
      }
    }
  }

  // She's never left with every note put behind a stripe that has gone.
  claim if result is :stripe(id) {
    any stripe in listed { stripe.id == id }
  }

  match self {
    :nothing => :nothing
    :player(player) => :player(player)
    :melody(pitch, on_stripe) => {
      nearest =
        listed.min_by(stripe => ((stripe.pitch() - pitch).abs(), stripe.id != on_stripe))?.id
      if nearest is some(id) { :stripe(id) } else { :nothing }
    }
  }
}

// Remembers where a melody is now, for the next tie.
pub fn Pick.follow(edit self, highlight: Highlight) {
  // However often it passes from stripe to stripe, it keeps its pitch and isn't let go.
  claim if old self is :melody(pitch, _) and highlight is :stripe(id) {
    self == :melody(pitch, id)
  } else {
    self == old self
  }

  if self is :melody(pitch, _) and highlight is :stripe(id) { self = :melody(pitch, id) }
}

// Choosing what's forward now lets it go.
pub fn Pick.toggle(edit self, choice: Highlight, listed: [Stripe]) {
  claim if choice == :nothing or choice == (old self).highlight(listed) {
    self == :nothing
  } else if choice is :stripe(id) {
    if any stripe in listed { stripe.id == id } {
      any stripe in listed { stripe.id == id and self == :melody(stripe.pitch(), id) }
    }
  } else {
    @highlight(listed) == choice
  }

  // Whatever she chooses from the list comes forward at once, even beside a stripe of its pitch.
  claim if choice is :stripe(id) and choice != (old self).highlight(listed) {
    if any stripe in listed { stripe.id == id } { @highlight(listed) == choice }
  }

  if @highlight(listed) == choice {
    self = :nothing
    return
  }

  match choice {
    :nothing => self = :nothing
    :player(player) => self = :player(player)
    :stripe(id) => if listed.first_where(stripe => stripe.id == id) is some(stripe) {
      self = :melody(stripe.pitch(), id)
    }
  }
}
