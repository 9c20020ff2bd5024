.map { position: relative; overflow: hidden; background: var(--sea); }
.traffic { pointer-events: none; }

#map {
  display: block;
  width: calc(100% - var(--card-lane));
  height: 100%;
  margin-left: var(--card-lane);
  overflow: visible;
  user-select: none;
}

/* The north-east is the corner that has no stations. */
.map :global(.zoomable-buttons) { inset: 0.25rem 0.25rem auto auto; }
