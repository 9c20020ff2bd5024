.lid { width: 100%; height: auto; }
.steel { fill: #e4e8ec; stroke: #7d8591; stroke-width: 1.5; }
.paint { fill: var(--paint); }
.shine { fill: none; stroke: #fff9; stroke-width: 2.5; stroke-linecap: round; }
text { fill: #1d1b2b; font: 700 21px var(--font-sans); text-anchor: middle; }
