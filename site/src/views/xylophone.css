/* The logs rest on two banana stems. */
.xylophone {
  --stem: linear-gradient(#77803c, #4a5426 55%, #2c3317);
  display: flex;
  align-items: center;
  gap: 1.8%;
  height: 10rem;
  padding: 0 2%;
  background: var(--stem) 0 22% / 100% 0.9rem no-repeat, var(--stem) 0 78% / 100% 0.9rem no-repeat;
}

.log, .pad {
  touch-action: none;
  user-select: none;
  -webkit-user-select: none;
  -webkit-tap-highlight-color: transparent;
}

.down { translate: 0 2px; filter: brightness(1.15) }

.log {
  position: relative;
  flex: 1;
  min-width: 0;
  padding: 0;
  overflow: hidden;
  border: 0;
  border-radius: 30% 26% 28% 32% / 9% 11% 8% 10%;
  background:
    repeating-linear-gradient(91deg, transparent 0 7px, #4a220c1c 8px, transparent 10px 17px),
    repeating-linear-gradient(88.5deg, transparent 0 3px, #4a220c14 4px, transparent 5px 11px),
    linear-gradient(90deg, #8f5a30, #d8a468 28%, #c68d52 65%, #7c4a25);
  box-shadow: 0 5px 8px #0009, inset 0 -5px 3px #3a1a0866, inset 0 2px 2px #fff4;
}

.log:nth-child(3n) { rotate: 0.7deg }
.log:nth-child(3n + 1) { rotate: -0.6deg }
.letter { color: #2e1708; font-size: 1.1rem; font-weight: 700 }

.suggested {
  position: absolute;
  bottom: 14%;
  left: calc(50% - 0.5rem);
  width: 1rem;
  height: 1rem;
  rotate: 45deg;
  border: 3px solid #b8430f;
  background: #fffaf0;
}

.glow { position: absolute; inset: 0; pointer-events: none; animation: fade 0.4s ease-out forwards }
.glow.partner { background: linear-gradient(var(--player) 25%, transparent 75%) }
.glow.you { background: linear-gradient(transparent 25%, #ff5f1f 75%) }

@keyframes fade {
  to { opacity: 0 }
}

.pad {
  display: grid;
  align-content: center;
  justify-content: stretch;
  justify-items: center;
  gap: 0.45rem;
  height: auto;
  padding: 0.7rem;
  border: 0;
  border-radius: 16px;
  color: var(--ink);
  font-weight: 400;
  line-height: 1.45;
  white-space: normal;
  background: linear-gradient(#ff9a63, var(--you));
  box-shadow: inset 0 -5px #0003;
}

.pad strong { font: 600 1.45rem / 1.1 var(--font-heading) }
.pad kbd { border-color: #0005; color: inherit; background: #fff6 }

.timing {
  min-width: 12rem;
  padding: 0.15rem 0.75rem;
  border-radius: 1rem;
  color: var(--hide);
  font-variant-numeric: tabular-nums;
  background: var(--ink);
}

@media (hover: none) {
  .letter, .keys { display: none }
}

@media (max-height: 46rem) {
  .xylophone { height: 8.75rem }
}

@media (max-width: 52rem) {
  .xylophone { gap: 1%; height: 5.75rem; padding: 0 1% }
  .pad { gap: 0.25rem }
  .suggested { bottom: 5%; scale: 0.8 }
  .pad br { display: none }
}

@media (forced-colors: active) {
  .log, .pad { border: 2px solid ButtonText }
  .glow { forced-color-adjust: none }
}
