.help { width: min(36rem, 100vw - 2rem); }
h2 { margin: 0; font: 700 1.5rem var(--font-heading); }
p { margin: 0.7rem 0; color: var(--ink); }
