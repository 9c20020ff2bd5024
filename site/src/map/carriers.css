path { fill: none; stroke-linecap: round; stroke-linejoin: round; }
.shadow { fill: #0003; }
.outline { stroke: var(--ink); stroke-width: 5.4; }
.trousers { stroke: white; stroke-width: 3.2; }
.arms { stroke: #7d4a2b; stroke-width: 2.8; }
.cotton { fill: white; stroke: var(--ink); stroke-width: 1.1; }
.face { fill: #96603a; stroke: var(--ink); stroke-width: 0.8; }
.crate { fill: #5e3d22; }
