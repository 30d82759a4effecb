.transport { display: flex; flex-wrap: wrap; align-items: center; gap: 0.4rem 1rem }
.primary { width: 6.5rem }
.record { width: 9.75rem }
.record.on { color: white; background: var(--recording) }
.lamp { flex: none; width: 0.75rem; height: 0.75rem; border-radius: 50%; background: #ff5449 }
.on .lamp { border-radius: 2px; background: white }
.speed { display: flex; flex: 1 1 12rem; align-items: center; gap: 0.75rem }
.speed input { flex: 1; width: 0 }
.speed-reading { font-size: 0.875rem; font-variant-numeric: tabular-nums; white-space: nowrap }
.speed-reading b { color: var(--gold); font-size: 1.15rem }

@media (forced-colors: active) {
  .lamp { forced-color-adjust: none }
  .lamp, .on .lamp { background: ButtonText }
}
