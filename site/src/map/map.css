.map { position: relative; overflow: hidden; background: var(--sea); }
#map { display: block; width: 100%; height: 100%; overflow: visible; user-select: none; }
.traffic { pointer-events: none; }
