// Melodies in the Stripes: a xylophone duet in which the ear finds tunes that nobody plays.
import ./session
import ./sound/speaker { Speaker, WebSpeaker }
import ./views/hide { Hide }
import ./views/transport { Transport }

with Speaker = WebSpeaker {}

view Page() {
  <main class="dark">
    <h1>"Melodies in the Stripes"</h1>
    if not session.has_sound {
      <p class="alert warning" role="alert">
        "This browser can't make sound, but you can still watch the stripes."
      </p>
    }
    <Hide/>
    <Transport/>
  </main>
}
