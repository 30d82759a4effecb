// The stripes that are sounding and the two players, any of which can be brought forward.
import icons { Icon }
import ../rules/duet
import ../rules/mix { Highlight }
import ../rules/stripes { Kind, Stripe }
import ../session
import ../spotlight
import ./button { Button }

pub view Chooser() {
  <section class="chooser" aria-labelledby="chooser-title">
    <hgroup>
      <h2 id="chooser-title">"Bring a stripe forward"</h2>
      <p>"Notes are counted over the last {duet.memory_ms / 1000} seconds"</p>
    </hgroup>
    <div class="choices" tabindex="-1">
      for place, stripe in session.sounding key stripe.id {
        <Choice stripe={stripe} place={place}/>
      }
      if session.sounding.is_empty() {
        <p class="waiting">"Stripes appear here once the music starts."</p>
      }
    </div>
    <div class="players" role="group" aria-labelledby="players-title">
      <span id="players-title">"Or a player"</span>
      <Toggle choice={:player(:partner)} class="small">
        <span class="tally partner">"Partner"</span>
      </Toggle>
      <Toggle choice={:player(:you)} class="small"><span class="tally you">"You"</span></Toggle>
    </div>
  </section>
}

view Choice(stripe: Stripe, place: Int) {
  live is_phantom = stripe.kind == :phantom
  live name =
    "{register(place, session.sounding.size)} {if @is_phantom { "phantom" } else { "stripe" }}"

  <Toggle
    choice={:stripe(stripe.id)}
    class="choice"
    aria-label={@name}
    aria-describedby="about-{stripe.id}"
  >
    <strong class.phantom={@is_phantom}>
      {@name} if @is_phantom { <Icon name={icons.ghost}/> }
    </strong>
    <kbd>"{place + 1}"</kbd>
    <span class="about" id="about-{stripe.id}">{describe(stripe.kind)}</span>
    <span class="tallies">
      <span class="tally partner">"{stripe.notes_by(:partner)} partner's"</span>
      <span class="tally you">"{stripe.notes_by(:you)} yours"</span>
    </span>
  </Toggle>
}

view Toggle(choice: Highlight, children: view(), ...button) {
  <Button ... aria-pressed={spotlight.highlight == choice} on.press={spotlight.toggle(choice)}>
    children()
  </Button>
}

fn register(place: Int, count: Int) -> Str {
  if count == 1 { return "Single" }
  if place == 0 { "High" } else if place == count - 1 { "Low" } else { "Middle" }
}

table describe(kind: Kind) -> Str {
  :phantom          => "Neither of you is playing this"
  :shared           => "Both of you, with nothing hidden"
  :mostly(:partner) => "Mostly your partner"
  :mostly(:you)     => "Mostly you"
  :solo(:partner)   => "Your partner alone"
  :solo(:you)       => "You alone"
}
