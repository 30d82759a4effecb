@import "stet/look";

@palette { color: #f2b84b; gray: warm }

:root {
  --font-heading:
    "Iowan Old Style", "Palatino Linotype", Palatino, Georgia, "Liberation Serif", serif;
  --radius: 10px;
  --night: #1b1411;
  --panel: #2a201b;
  --edge: #4a3b31;
  --hide: #f6eddc;
  --ink: #17120f;
  --gold: #f2b84b;
  --partner: #45c8c0;
  --you: #ff7f45;
  --recording: #b3261e;
  background: var(--night);
}

body {
  min-height: 100dvh;
  color: var(--hide);
  background:
    radial-gradient(90rem 34rem at 50% -12rem, #5e321b, transparent) no-repeat var(--night);
}

/* Whatever stands for one of the players has that player's name as a class. */
.partner { --player: var(--partner) }
.you { --player: var(--you) }

h1, h2, p { margin: 0 }
h2 { font: 600 1.25rem / 1.25 var(--font-heading) }
main { --secondary: #43342b; --muted-foreground: #bfb09d }
kbd { border-color: #75635a; border-radius: 5px; color: inherit }

.panel {
  display: grid;
  grid-template-columns: minmax(0, 1fr);
  margin-top: 0.6rem;
  padding: clamp(0.75rem, 2vw, 1.25rem);
  border-radius: 16px;
  background: var(--panel);
}

/* A row of buttons, of which one is chosen. */
.picker { display: flex; flex-wrap: wrap; gap: 0.4rem }
.picker [aria-pressed="true"] { color: var(--ink); background: var(--hide) }

/* A toast can hold a take's whole link, if the browser won't copy it. */
.toast > span { max-height: 8lh; overflow-y: auto; overflow-wrap: anywhere }

/* A high-contrast theme takes away backgrounds and shadows. So whatever is drawn by those alone has
   a rule like this one beside its own, and test/contrast.mjs checks that it shows. */
@media (forced-colors: active) {
  main button[aria-pressed="true"] {
    --muted-foreground: HighlightText;
    color: HighlightText !important;
    background: Highlight !important;
  }
}
