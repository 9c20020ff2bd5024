#mosaic { display: block; width: 100%; user-select: none; }
.socket { fill: #222f49; }
.tessera { fill: var(--paint); }
.glaze { fill: none; stroke: #fff7; stroke-width: 0.09; stroke-linecap: round; }
.now { fill: none; stroke: var(--brass); stroke-width: 0.13; }
.figures { display: flex; flex-wrap: wrap; gap: 0 1.25rem; margin-left: auto; color: #b9c3d8; }
.figure { margin: 0; }
b { color: var(--cream); font: 700 1.15rem var(--font-heading); font-variant-numeric: lining-nums tabular-nums; }
.note path { stroke: var(--brass); stroke-width: 0.08; }
.note text { fill: var(--brass); font-size: 0.9px; text-rendering: geometricPrecision; }
