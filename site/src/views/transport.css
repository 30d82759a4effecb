.transport { display: flex; flex-wrap: wrap; align-items: center; gap: 0.4rem 1rem }
.primary { width: 6.5rem }
.record { width: 9.75rem }
.record.on { color: white; background: var(--recording) }
.lamp { flex: none; width: 0.75rem; height: 0.75rem; border-radius: 50%; background: #ff5449 }
.on .lamp { border-radius: 2px; background: white }
.speed { display: flex; flex: 1 1 12rem; align-items: center; gap: 0.75rem }
.speed input { flex: 1; width: 0 }
.pace { font-size: 0.875rem; font-variant-numeric: tabular-nums; white-space: nowrap }
.pace b { color: var(--gold); font-size: 1.15rem }
.switch { padding-inline: 0.4rem; color: inherit }

.track {
  flex: none;
  width: 2rem;
  padding: 0.15rem;
  border-radius: 1rem;
  background: #75635a;
  transition: background 0.15s;
}

.track::before {
  content: "";
  display: block;
  width: 0.85rem;
  height: 0.85rem;
  border-radius: 50%;
  background: var(--hide);
  transition: translate 0.15s;
}

[aria-checked="true"] .track { background: var(--gold) }
[aria-checked="true"] .track::before { translate: 0.85rem; background: var(--ink) }

@media (forced-colors: active) {
  .lamp, .track { forced-color-adjust: none }
  .lamp, .on .lamp, .track::before { background: ButtonText }
  .track { background: ButtonFace; box-shadow: 0 0 0 1px ButtonText }
  [aria-checked="true"] .track { background: Highlight }
  [aria-checked="true"] .track::before { background: HighlightText }
}
