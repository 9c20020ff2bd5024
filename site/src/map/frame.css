.map { position: relative; overflow: hidden; background: var(--sea); }

/* The north-east is the corner that has no stations. */
.map :global(.zoomable-buttons) { inset: 0.25rem 0.25rem auto auto; }
