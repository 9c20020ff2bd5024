.traffic { pointer-events: none; }

#map {
  display: block;
  width: calc(100% - var(--card-lane));
  height: 100%;
  margin-left: var(--card-lane);
  overflow: visible;
  user-select: none;
}
