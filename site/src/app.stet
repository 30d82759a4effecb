// Melodies in the Stripes: a xylophone duet in which the ear finds tunes that nobody plays.
import ./views/hide { Hide }
import ./views/transport { Transport }

view Page() {
  <main class="dark">
    <h1>"Melodies in the Stripes"</h1>
    <Hide/>
    <Transport/>
  </main>
}
