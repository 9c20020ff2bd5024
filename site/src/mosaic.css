#mosaic { display: block; width: 100%; user-select: none; }
#mosaic:focus:not(:focus-visible) { outline: none; }
.socket { fill: #222f49; }
.tessera { fill: var(--paint); cursor: pointer; outline: none; }
.tessera:focus-visible { stroke: white; stroke-width: 0.2; }

.glaze {
  fill: none;
  stroke: #fff7;
  stroke-width: 0.09;
  stroke-linecap: round;
  pointer-events: none;
}

.now { fill: none; stroke: var(--brass); stroke-width: 0.13; }
.figures { display: flex; flex-wrap: wrap; gap: 0 1.25rem; color: #b9c3d8; }
.figure { margin: 0; }

/* On a phone they share one line, even after days of lunches. */
@media (width < 34rem) {
  .figures { column-gap: 0.75rem; font-size: 14px; }
}

b {
  color: var(--cream);
  font: 700 1.15rem var(--font-heading);
  font-variant-numeric: lining-nums tabular-nums;
}

.pin path { stroke: var(--brass); stroke-width: 0.08; }
.pin text { fill: var(--brass); font-size: 0.9px; text-rendering: geometricPrecision; }
.reserved { fill: none; stroke: white; stroke-width: 0.11; stroke-dasharray: 0.25 0.2; }

@media (prefers-reduced-motion: no-preference) {
  .tessera { animation: set 0.6s ease-out; }
}

@keyframes set {
  from { fill: white; }
}
