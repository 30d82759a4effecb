/* Its size ignores what's in it, so the xylophone stays put as stripes come and go. */
.chooser { display: flex; flex-direction: column; gap: 0.5rem; contain: size }
hgroup { display: grid; gap: 0 }
p, .players { color: var(--muted-foreground); font-size: 0.8rem }

.choices {
  display: flex;
  flex: 1;
  flex-direction: column;
  gap: 0.5rem;
  overflow: auto;
  outline: none;
}

.waiting {
  display: grid;
  flex: 1;
  place-items: center;
  padding: 0 2rem;
  border: 1px dashed var(--edge);
  border-radius: 12px;
  font-size: 0.9rem;
  text-align: center;
}

.choice {
  display: grid;
  flex: none;
  grid-template-columns: 1fr auto;
  gap: 0.2rem;
  height: auto;
  padding: 0.6rem 0.85rem;
  border: 1px solid var(--edge);
  border-radius: 12px;
  outline-offset: -3px;
  color: inherit;
  font-weight: 400;
  text-align: start;
  background: var(--panel);
}

.choice:hover { border-color: var(--gold) }

.choice strong {
  display: flex;
  align-items: center;
  gap: 0.4rem;
  font: 600 1.15rem var(--font-heading);
}

.phantom { color: var(--gold) }
.about, .tallies { grid-column: 1 / -1; font-size: 0.82rem }
.tallies { display: grid; grid-template-columns: 1fr 1fr; font-variant-numeric: tabular-nums }
.players { display: flex; align-items: center; gap: 0.5rem }
.players button { flex: 1 }

[aria-pressed="true"] { color: var(--ink); background: var(--gold) }
[aria-pressed="true"] :is(strong, kbd) { color: inherit; background: none }

.tally::before {
  content: "";
  display: inline-block;
  width: 0.7em;
  height: 0.7em;
  margin-right: 0.5em;
  background: var(--player);
  box-shadow: 0 0 0 1.5px var(--ink);
}

.tally.partner::before { border-radius: 50% }
.tally.you::before { rotate: 45deg; scale: 0.9 }

@media (max-width: 52rem) {
  .chooser { height: 7.5rem }
  hgroup, .about, kbd, .choice :global(svg) { display: none }
  .choices { flex-direction: row }
  .choice { flex: 1 0 6.5rem; align-content: center; padding: 0.3rem 0.5rem }
  .choice strong { font-size: 0.9rem }
  .tallies { grid-template-columns: 1fr; line-height: 1.3 }
}

/* The signs keep the colors that they have on the hide. */
@media (forced-colors: active) {
  .tally::before { forced-color-adjust: none; box-shadow: 0 0 0 1.5px ButtonText }
}
