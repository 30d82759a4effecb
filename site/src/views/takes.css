header {
  display: flex;
  flex-wrap: wrap;
  align-items: center;
  justify-content: space-between;
  gap: 0.6rem 1rem;
}

.deck { display: flex; flex-wrap: wrap; align-items: center; gap: 0.4rem 1rem }

ul {
  display: grid;
  grid-template-columns: repeat(auto-fill, minmax(min(21rem, 100%), 1fr));
  gap: 0.5rem;
  margin: 0;
  padding: 0;
  outline: none;
  list-style: none;
}

ul:has(li) { margin-top: 0.9rem }

li {
  position: relative;
  display: flex;
  align-items: center;
  gap: 0.25rem;
  margin: 0;
  padding: 0.25rem;
  border-radius: 12px;
  background: var(--night);
}

.listen {
  display: grid;
  flex: 1;
  justify-content: start;
  gap: 0;
  height: auto;
  padding: 0.3rem 0.6rem 0.4rem;
  color: inherit;
  text-align: start;
}

.listen strong { font: 600 1.05rem var(--font-heading) }
.listen small { color: var(--muted-foreground); font-weight: 400 }
.listen[aria-pressed="true"] { color: var(--gold); background: none }
li:has(progress) { box-shadow: 0 0 0 1px var(--gold) }
progress { position: absolute; bottom: 3px; left: 0.85rem; width: calc(100% - 1.7rem); height: 3px }

.take-badge {
  position: absolute;
  top: 0.5rem;
  left: 0.5rem;
  padding: 0.2rem 0.75rem;
  border-radius: 1rem;
  font-size: 0.875rem;
  font-variant-numeric: tabular-nums;
  background: var(--panel);
  box-shadow: 0 0 0 2px var(--hide);
  pointer-events: none;
}

.recording { background: var(--recording) }

.play-shared {
  position: absolute;
  top: calc(50% - 2rem);
  right: 2rem;
  flex-direction: column;
  gap: 0.15rem;
  width: 4rem;
  height: 4rem;
  padding: 0;
  outline-color: var(--ink);
  box-shadow: 0 0 0 2px var(--ink);
}

@media (max-width: 52rem) {
  /* The hide is small here, so this keeps clear of its highest notes. */
  .take-badge { top: -0.45rem; padding: 0 0.6rem; font-size: 0.8rem; line-height: 1.25rem }
  .play-shared { right: 0.35rem }
}

/* The chosen take has the same color as this there, so it keeps clear of it. */
@media (forced-colors: active) {
  progress { bottom: 0 }
}
