.transport { --gap: 0.5rem; }
.play { min-width: 5.5rem; }

.clock {
  margin: 0 0 0 0.4rem;
  min-width: 5.2rem;
  font: 700 1.15rem var(--font-heading);
  font-variant-numeric: lining-nums tabular-nums;
}

/* Room is always kept for Return, so that nothing moves when it comes or goes. */
.ways-back { display: flex; gap: 0.5rem; width: min(31rem, 100%); }
.ways-back button { flex: none; }

.ways-back .return {
  flex: 0 1 auto;
  min-width: 0;
  padding-block: 0;
  color: var(--brass);
  line-height: 1;
  white-space: normal;
  text-wrap: balance;
}

/* On a phone it all fits in three rows, which leaves the whole wall on the first screen. */
@media (width < 34rem) {
  .transport { display: grid; grid-template-columns: auto auto 1fr auto; gap: 0.25rem; }
  .transport button { padding-inline: 0.5rem; }
  .clock { grid-area: 1 / 3 / 2 / 5; }
  .segmented { grid-column: 1 / 4; }
  .ways-back { gap: 0.25rem; }
  .ways-back button { padding-inline: 0.4rem; font-size: 14px; }
  .ways-back :global(svg) { display: none; }
}
