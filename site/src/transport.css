.transport { --gap: 0.5rem; }
.play { min-width: 5.5rem; }

.clock {
  margin: 0 0 0 0.4rem;
  min-width: 5.2rem;
  font: 700 1.15rem var(--font-heading);
  font-variant-numeric: lining-nums tabular-nums;
}
