.takes {
  display: grid;
  grid-template-columns: minmax(0, 1fr);
  margin-top: 0.6rem;
  padding: clamp(0.75rem, 2vw, 1.25rem);
  border-radius: 16px;
  background: var(--panel);
}

ul {
  display: grid;
  grid-template-columns: repeat(auto-fill, minmax(min(21rem, 100%), 1fr));
  gap: 0.5rem;
  margin: 0;
  padding: 0;
  outline: none;
  list-style: none;
}

ul:has(li) { margin-top: 0.9rem }

li {
  display: flex;
  align-items: center;
  gap: 0.25rem;
  margin: 0;
  padding: 0.25rem;
  border-radius: 12px;
  background: var(--night);
}

.take-badge {
  position: absolute;
  top: 0.5rem;
  left: 0.5rem;
  padding: 0.2rem 0.75rem;
  border-radius: 1rem;
  font-size: 0.875rem;
  font-variant-numeric: tabular-nums;
  background: var(--panel);
  box-shadow: 0 0 0 2px var(--hide);
  pointer-events: none;
}

.recording { background: var(--recording) }
