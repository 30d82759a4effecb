/* It floats, so it moves nothing under her finger, and it shows however far she has scrolled. */
.silence {
  position: fixed;
  inset: 0.75rem 0.75rem auto;
  z-index: 2;
  width: fit-content;
  margin-inline: auto;
  color: var(--ink);
  font-size: min(1rem, 3.6vw);
  font-weight: 600;
  background: var(--gold);
  box-shadow: 0 6px 24px #000a;
  pointer-events: none;
}
