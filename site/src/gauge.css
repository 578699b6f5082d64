.gauge { display: flex; align-items: stretch; gap: 1.25rem; }

dl { flex: 1; display: grid; gap: 0.3rem; margin: 0; }
dl div { display: flex; align-items: baseline; justify-content: space-between; gap: 0.75rem; }
dt { color: var(--dim); }
dd { margin: 0; font: 1.3rem var(--font-heading); font-variant-numeric: lining-nums tabular-nums; }

/* The margin on top leaves room for the flame of a whole candle. */
.candle {
  display: flex;
  align-items: end;
  justify-content: center;
  width: 2.75rem;
  margin-top: 1.5rem;
  border-bottom: 5px solid #a67c33;
  border-radius: 0 0 40% 40% / 0 0 5px 5px;
}

.wax {
  position: relative;
  width: 1.1rem;
  border-radius: 3px 3px 0 0;
  background: linear-gradient(90deg, #cdb384, #fff2d0 40%, #b89a68);
}

.flame {
  position: absolute;
  bottom: calc(100% + 2px);
  left: 50%;
  width: 0.65rem;
  height: 1.25rem;
  translate: -50% 0;
  transform-origin: bottom;
  border-radius: 50% 50% 45% 45% / 75% 75% 25% 25%;
  background: radial-gradient(at 50% 75%, #fff 15%, #ffd469 50%, #f08a24);
  box-shadow: 0 0 16px 5px #ffb03b66;
  animation: flicker 1.3s ease-in-out infinite alternate;
  transition: opacity 0.4s;
}

.is-out .flame { opacity: 0; }

@keyframes flicker {
  0% { transform: rotate(-3deg) scaleY(1); }
  45% { transform: rotate(2deg) scaleY(1.1); }
  100% { transform: rotate(-1deg) scaleY(0.94); }
}

@media (forced-colors: active) {
  .wax, .flame { background: CanvasText; }
}

@media (prefers-reduced-motion: reduce) {
  .flame { animation: none; }
}

/* In the Compact layout of style.css, the figures are in one row, beside a smaller candle. */
@container compact (width > 0) {
  .gauge { gap: 0.6rem; }
  dl { grid-template-columns: repeat(3, 1fr); align-items: end; }
  dl div { display: block; white-space: nowrap; }
  dt { font-size: 0.75rem; }
  dd { font-size: 1rem; }
  .candle { width: 1.25rem; margin-top: 0.75rem; border-bottom-width: 3px; }
  .wax { width: 0.55rem; }
  .flame { width: 0.35rem; height: 0.65rem; box-shadow: 0 0 8px 2px #ffb03b66; }
}
