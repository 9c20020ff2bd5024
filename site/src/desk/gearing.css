.timetables { display: grid; grid-template-columns: 1fr 1fr; gap: 0.45rem; }

.choice {
  display: grid;
  grid-template-columns: 2.6rem 1fr;
  align-items: center;
  gap: 0 0.5rem;
  padding: 0.4rem 0.5rem;
  border: 1px solid var(--rule);
  border-radius: 0.6rem;
  background: white;
  text-align: left;
  line-height: 1.25;
}

.choice:hover { border-color: var(--dark-brass); }
.choice[aria-pressed="true"] { border-color: var(--dark-brass); background: #f8e9bd; }

.choice svg {
  grid-row: span 2;
  width: 100%;
  height: auto;
  border-radius: 0.3rem;
  background: var(--night);
}

.choice path { stroke: #fbab2c; stroke-width: 3.5; }

.stepper {
  display: grid;
  grid-template: 1fr auto / auto 1fr auto;
  align-items: center;
  row-gap: 2px;
  text-align: center;
  color: var(--shade);
  font-weight: 700;
}

.stepper button { width: 2.2rem; background: var(--enamel); color: var(--ink); font-size: 1.1rem; }

/* It fades, so that it doesn't flash as the stops go by at speed. */
.stepper .nudge { grid-column: 1 / -1; width: 100%; font-size: 0.85rem; transition: opacity 0.3s; }

.mesh {
  display: grid;
  grid-template-columns: 1fr auto;
  align-items: baseline;
  gap: 0.15rem 0.5rem;
}

.mesh h3 { margin: 0; font: 700 0.85rem var(--font-sans); }
.mesh h3 span { color: var(--shade); }
.mesh p { color: var(--muted-foreground); font-size: 0.8rem; }
.mesh ol { grid-column: span 2; display: flex; gap: 2px; margin: 0; padding: 0; list-style: none; }

.mesh li {
  flex: 1;
  display: grid;
  place-items: end center;
  height: 2.4rem;
  margin: 0;
  background: linear-gradient(var(--enamel), var(--enamel)) bottom no-repeat #00000008;
  font-size: 0.7rem;
}
