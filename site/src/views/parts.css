.parts { gap: 0.9rem }

.score {
  position: relative;
  display: flex;
  border: 0.6rem solid var(--night);
  border-radius: 10px;
  background: var(--night);
}

.score svg { position: absolute; width: 100%; height: 100% }

polyline {
  fill: none;
  stroke: var(--player);
  stroke-width: 2;
  opacity: 0.5;
  vector-effect: non-scaling-stroke;
}

.step {
  position: relative;
  flex: 1;
  height: 160px;
  background-image:
    repeating-linear-gradient(transparent 0 7.5px, #ffffff12 7.5px 8.5px, transparent 8.5px 16px);
}

.current { background-color: #ffffff12 }

/* The slider is invisible, and the mark is drawn where its thumb is. */
.step input {
  position: absolute;
  inset: 0;
  width: 100%;
  min-width: 0;
  height: 100%;
  margin: 0;
  appearance: auto;
  writing-mode: vertical-lr;
  direction: rtl;
  opacity: 0;
  cursor: ns-resize;
}

/* This part would take every swipe for a drag. The slider still hears taps and the mouse. */
.step input::-webkit-slider-container { pointer-events: none }

.mark {
  position: absolute;
  left: calc(50% - 8px);
  width: 16px;
  height: 16px;
  background: var(--player);
  pointer-events: none;
  transition: bottom 0.12s;
}

.partner .mark { border-radius: 50% }
.you .mark { rotate: 45deg; scale: 0.88 }
input:is(:hover, :focus-visible) + .mark { outline: 2px solid var(--hide); outline-offset: 2px }

@media (max-width: 52rem) {
  .step .mark { scale: 0.7 }
}

/* The partner's notes and line are solid, and hers are hollow and dashed. */
@media (forced-colors: active) {
  .score { border-color: Canvas; outline: 1px solid CanvasText }
  .current { outline: 1px dotted CanvasText; outline-offset: -1px }
  polyline { stroke: CanvasText }
  polyline.you { stroke-dasharray: 4 }
  .mark { border: 3px solid CanvasText; background: Canvas }
  .partner .mark { border-width: 8px }
}
