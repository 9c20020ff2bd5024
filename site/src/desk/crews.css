.likeness {
  width: 100%;
  border: 2px solid var(--dark-brass);
  border-radius: 50%;
  background: #a9e0cb;
}

.advice {
  display: grid;
  align-items: center;
  min-height: 3.4rem;
  padding: 0.35rem 0.8rem;
  border: 1px solid var(--rule);
  border-radius: 0.1rem 0.8rem 0.8rem;
  background: white;
  font: italic 1.05rem/1.2 var(--font-heading);
}

.tally { display: flex; justify-content: space-between; gap: 0.5rem; margin: 0; }
.tally div { display: flex; flex-direction: row-reverse; align-items: baseline; gap: 0.3rem; }
.tally dt { color: var(--muted-foreground); font-size: 0.8rem; font-weight: 400; }

.tally dd {
  margin: 0;
  font: 700 1.3rem/1 var(--font-heading);
  font-variant-numeric: lining-nums tabular-nums;
}

.lending { --gap: 0.5rem; }
.sites { display: flex; width: 100%; }
.sites button { flex: 1; flex-direction: column; gap: 0; height: auto; padding-block: 0.25rem; }

.roster {
  display: flex;
  flex-wrap: wrap;
  gap: 0.3rem;
  padding-top: 0.7rem;
  border-top: 1px solid var(--rule);
}

.roster button[aria-pressed="true"] { background: var(--ink); color: white; }
