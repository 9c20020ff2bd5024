/* style.css says where the card goes, and keeps room for it. */
.map-card {
  display: grid;
  grid-template: "title more close" "body body body" / 1fr auto auto;
  align-items: center;
  gap: 0.2rem;
  padding: 0.3rem 0.5rem 0.4rem;
  overflow-y: auto;
  border: 2px solid var(--dark-brass);
  border-radius: 0.7rem;
  background: var(--cream);
  box-shadow: 0 0 0.6rem #0006;
}

.map-card :global(:is(p, small, b, button)) { margin: 0; font-size: 14px; line-height: 1.2; }
.map-card :global(h2) { grid-area: title; margin: 0; font: 700 16px/1.1 var(--font-heading); }
.map-card :global(small) { color: var(--muted-foreground); }
.map-card :global(button) { min-height: 2.25rem; padding: 0 0.35rem; }

.more { grid-area: more; }
.close { grid-area: close; width: 2.25rem; min-width: 0; }
.body { grid-area: body; display: grid; gap: 0.15rem; }

.body :global(.promises) { flex-direction: column; gap: 0; }
.body :global(p) { min-height: 0; padding: 0; border: none; background: none; }
.body :global(.promise) { grid-template-columns: 5.2rem auto 1fr; gap: 0.4rem; }
.body :global(.revised) { display: none; }

/* Two lines are kept for the advice, so that the buttons stay still while he counts. */
.body :global(.advice) { min-height: 2lh; }

.staffing { display: flex; flex-wrap: wrap; align-items: center; gap: 0.2rem; }
.staffing b { margin-right: auto; }
.staffing :global(svg) { display: none; }

@media (min-aspect-ratio: 5/4) {
  .map-card { grid-template: "title close" "body body" "more more" / 1fr auto; }
  .body :global(.promise) { grid-template-columns: 5.2rem 1fr; row-gap: 0; }
  .body :global(.promise b + small) { grid-column: 2; }
  .body :global(.advice) { min-height: 3lh; }
  .staffing b { width: 100%; }
}
