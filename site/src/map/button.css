.map-button { cursor: pointer; }
.map-button:hover { filter: brightness(1.12); }
.map-button:focus:not(:focus-visible) { outline: none; }
.map-button[aria-disabled="true"] { cursor: default; opacity: 0.35; filter: none; }
