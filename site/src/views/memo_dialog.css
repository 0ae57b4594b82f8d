.memo {
  width: min(44rem, 100vw - 1.5rem);
  max-width: none;
  background: var(--paper);
  color: var(--ink);
}

h2 { font-size: 1.5rem }

pre {
  margin: 0.8rem 0;
  padding: 1.1rem 1.3rem;
  border: 1px solid var(--rule);
  background: var(--sheet);
  font: 1.03rem/1.35 var(--font-heading);
  white-space: pre-wrap;
}

footer { display: flex; justify-content: end; gap: 0.5rem }

/* The text scrolls, so that the buttons stay in view. */
@media screen {
  pre { max-height: 62dvh; overflow-y: auto }
}

/* Messages go to the top, since just above the dock they would hide the buttons. */
@media (width < 70rem) {
  .memo :global(.toasts) { --toasts-inset: 0.5rem 1rem auto auto }
  .memo :global(#notices) { top: 1rem; bottom: auto }
}

@media print {
  .memo { width: auto; background: none }
  pre { margin-bottom: 0; padding: 0; border: 0; background: none; overflow: visible }
  footer { display: none }
}
