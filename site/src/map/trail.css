.trail path { fill: none; stroke-linecap: round; stroke-linejoin: round; pointer-events: none; }
.casing { stroke: var(--ink); stroke-width: 9; }
.thread { stroke: var(--paint); stroke-width: 5.5; }
.halo { fill: none; stroke: #d4302a; stroke-width: 3.5; }
rect, .tail { fill: white; stroke: var(--ink); stroke-width: 1.5; stroke-linejoin: round; }

text {
  fill: var(--ink);
  font: 700 15px var(--font-sans);
  text-anchor: middle;
  text-rendering: geometricPrecision;
}

.flag rect, .flag .tail { fill: #ffd95a; }
