.rack {
  display: grid;
  grid-template-columns: 3rem repeat(10, 1fr);
  align-items: center;
  gap: 2px;
  max-width: 28rem;
}

.rack button {
  display: block;
  aspect-ratio: 1;
  min-height: 0;
  padding: 0;
  border: 3px solid var(--paint);
  border-radius: 50%;
  background: var(--paint);
  color: #1d1b2b;
  font: 700 0.62rem/1 var(--font-sans);
  text-align: center;
}

.rack button.is-empty { background: white; }
.rack button:hover { outline: 2px solid var(--ink); }

.promises { display: flex; gap: 0.5rem; }

.promise {
  flex: 1;
  display: grid;
  align-content: start;
  padding: 0.4rem 0.7rem;
  border: 1px solid var(--rule);
  border-radius: 0.6rem;
  background: white;
}

.promise b { font: 700 1.35rem/1.2 var(--font-heading); font-variant-numeric: lining-nums; }
.promise small.revised { color: #a23b32; }

.legs { margin: 0; padding: 0; list-style: none; font-size: 0.85rem; }

.legs li {
  display: grid;
  grid-template-columns: 2.9rem 1fr auto;
  gap: 0.4rem;
  align-items: center;
  margin: 0;
}

.legs b { padding-right: 0.5rem; font-variant-numeric: tabular-nums; text-align: right; }

.legs span {
  position: relative;
  padding: 0.18rem 0 0.18rem 0.75rem;
  border-left: 2px solid var(--paint);
}

.legs .is-stop span { font-weight: 700; }
.legs .is-now { border-radius: 0.4rem; background: #f8e9bd; }
.legs li small { font-size: 0.7rem; }

.legs span::before {
  content: "";
  position: absolute;
  inset: calc(50% - 5px) auto auto -6px;
  box-sizing: border-box;
  width: 10px;
  height: 10px;
  border: 2px solid var(--paint);
  border-radius: 50%;
  background: white;
}

.legs .is-full span::before { background: var(--paint); }
