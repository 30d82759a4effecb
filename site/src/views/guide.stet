// The page's words: a welcome, and the story behind it all.
import icons { Icon }
import ../session

pub view Welcome() {
  <div class="welcome">
    <h2>"Two players. Tunes that neither plays."</h2>
    <p>
      "Play between your partner's notes. As you both speed up, your ear will pull them "
      "apart into new melodies."
    </p>
    <div class="row">
      <button class="primary" on.click={session.play()}>
        <Icon name={icons.volume_2}/>"Start slowly"
      </button>
      <button on.click={session.demonstrate()}>"Just listen"</button>
    </div>
  </div>
}

pub view Story() {
  <div class="story">
    <section>
      <h2>"Where it comes from"</h2>
      <p>
        "In Buganda, in Uganda, players sit on opposite sides of a log xylophone called the "
        <i>"amadinda"</i>". One begins a repeating part, the "<i>"okunaga"</i>", and another "
        "plays the "<i>"okwawula"</i>" in its gaps. The musicologist Gerhard Kubik called the "
        "melodies that emerge “inherent patterns”. The tunes here are invented, and aren't "
        "traditional pieces."
      </p>
    </section>
    <section>
      <h2>"How to read the stripes"</h2>
      <p>
        "Circles are your partner's notes, and diamonds are yours. Each joins the one black "
        "stripe that's closest in pitch and time. The brown ones are only shadows. A phantom is "
        "a stripe that stands apart from the rest and has a fair share of notes from each of you. "
        "It's a guess at what you'll hear, and your ear may find others."
      </p>
    </section>
    <section>
      <h2>"Keys"</h2>
      <dl>
        <dt><kbd>"Space"</kbd></dt><dd>"Your next note. Hold to keep going"</dd>
        <dt><kbd>"A"</kbd>" to "<kbd>";"</kbd></dt><dd>"Any bar you like. Hold to repeat it"</dd>
        <dt><kbd>"1"</kbd>" "<kbd>"2"</kbd>" "<kbd>"3"</kbd></dt><dd>"Bring a stripe forward"</dd>
        <dt><kbd>"Esc"</kbd></dt><dd>"Hear everything evenly"</dd>
        <dt><kbd>"P"</kbd></dt><dd>"Play or pause"</dd>
        <dt><kbd>"R"</kbd></dt><dd>"Record, or stop recording"</dd>
        <dt><kbd>"Enter"</kbd></dt><dd>"Press the button that has the focus"</dd>
      </dl>
    </section>
  </div>
}
