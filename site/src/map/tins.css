/* A tap can begin on a tin, even one that's over a button. taps.stet says who then gets it. */
.steel {
  pointer-events: auto;
  cursor: pointer;
  fill: #f4f6f8;
  stroke: var(--ink);
  stroke-width: 1;
}

/* A phone moves a touch to the nearest thing that reacts to one, so a tin has to react. */
.steel:active { stroke-width: 2; }

.lid { fill: var(--paint); stroke: var(--paint); stroke-width: 1.6; }

text {
  fill: #1d1b2b;
  font: 700 9.5px var(--font-sans);
  text-anchor: middle;
  text-rendering: geometricPrecision;
}

.is-empty .lid { fill: #d5dae0; stroke-width: 2.6; }
.is-empty text { display: none; }
.ripple { fill: none; stroke: var(--paint); stroke-width: 7; opacity: 0; }

@media (prefers-reduced-motion: no-preference) {
  .ripple { animation: spread 0.9s ease-out; }
}

@keyframes spread {
  from { opacity: 1; scale: 0.25; }
}
