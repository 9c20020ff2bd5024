.changes { margin: 0; padding: 0; list-style: none; outline: none; }
.changes li { margin: 0; padding-bottom: 0.3rem; }

.changes button {
  display: flex;
  justify-content: start;
  align-items: center;
  gap: 0.7rem;
  width: 100%;
  min-height: 2.45rem;
  padding: 0.3rem 0.7rem;
  border: 1px solid var(--rule);
  border-radius: 0.6rem;
  background: white;
  text-align: left;
  line-height: 1.25;
}

.changes button:hover { border-color: var(--dark-brass); }
.changes b { flex: none; font-variant-numeric: tabular-nums; }
