.page {
  --edge: 1.75rem;
  display: grid;
  grid-template-columns: minmax(0, 1fr) 21.5rem;
  gap: 1.1rem 1.6rem;
  align-items: start;
  max-width: 96rem;
  margin: 0 auto;
  padding: 0 var(--edge) 3rem;
}

@media screen and (width >= 70rem) {
  .page > :global(aside) {
    position: sticky;
    top: 1rem;
    /* This fits below the masthead too, before she has scrolled. */
    max-height: calc(100dvh - 5.5rem);
    overflow-y: auto;
  }
}

.masthead {
  display: flex;
  flex-wrap: wrap;
  align-items: baseline;
  gap: 0.1rem 1rem;
  padding: 1rem 0 0.7rem;
  grid-column: 1 / -1;
  border-bottom: 3px double var(--ink);

  h1 { font-size: 1.7rem; font-weight: 700; letter-spacing: -0.01em }
  p { color: var(--faint) }
}

main { display: flex; flex-direction: column; gap: 1.25rem; min-width: 0 }

@media (width < 70rem) {
  .page { grid-template-columns: minmax(0, 1fr) }
}

@media (width < 40rem) {
  .page { --edge: 0.9rem }
}

/* An open dialog is printed alone, so the page mustn't take up sheets of its own. It can't be taken
   away altogether, since the dialogs are inside it. */
@media print {
  .page:has(:global(:modal)) { height: 0; padding: 0; overflow: clip; visibility: hidden }

  /* Padding at its foot could spill onto a sheet with nothing else on it. */
  .page :global(dialog) { padding-bottom: 0; visibility: visible }
}
