/* A notice covers the title, and not the card or the panel's buttons. */
.notices { --toasts-inset: 0.5rem 0.5rem auto auto; }

/* The refused nudge. Its button has no label, and is there only so that the notice can be
   withdrawn. Neither that nor the hint for its key is shown, and × still dismisses it. */
.notices :global(.toast > :is(button:empty, button:empty + kbd)) { display: none; }

/* The newer wall. Once a key has been pressed, Stet adds a hint about F8 beside Keep this wall, and
   a phone would have room for just a word on each line. So the words then get a row of their own. */
.has-newer-wall :global(.toast[data-kind="warning"]:has(kbd)) {
  flex-wrap: wrap;
  justify-content: flex-end;
  row-gap: 0.25rem;
}

.has-newer-wall :global(.toast[data-kind="warning"]:has(kbd) > span) { flex-basis: 100%; }
