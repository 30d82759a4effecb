.hide {
  display: block;
  width: 100%;
  aspect-ratio: 960 / 400;
  min-height: 21.5rem;
  border-radius: 16px;
  background: var(--hide);
}

/* The pale edge keeps a stripe clear of whatever it passes over. */
.band {
  fill: var(--ink);
  stroke: var(--hide);
  stroke-width: 12;
  stroke-linejoin: round;
  paint-order: stroke;
}

.shadows { fill: #6e5a4a }
.far { transition: fill-opacity 0.6s }
.crowded .far { fill-opacity: 0 }
.dot { fill: var(--player) }
.future { fill: #e6d7bc }
.now { stroke: var(--ink); stroke-width: 2 }

.cues .dot {
  fill: #fffaf0;
  stroke: color-mix(in srgb, var(--player) 80%, black);
  stroke-width: 3;
}

.band, .shadows, .dot { transition: fill 0.2s, stroke 0.2s }
.sounding { cursor: pointer }
.forward .band { stroke: var(--gold) }
.behind .band { fill: #cdbc9f }
.shadows.behind { fill: #6e5a4a1c }
.dot.behind { fill: color-mix(in srgb, var(--player) 30%, transparent) }

@media (max-width: 52rem) {
  .hide { min-height: 12.5rem }
}
