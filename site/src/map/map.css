.map { position: relative; overflow: hidden; background: var(--sea); }
#map { display: block; width: 100%; height: 100%; overflow: visible; user-select: none; }
.traffic { pointer-events: none; }

/* The north-east is the corner that has no stations. */
.map :global(.zoomable-buttons) { inset: 0.25rem 0.25rem auto auto; }
