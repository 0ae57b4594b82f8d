.dock { display: none }

@media (width < 70rem) {
  /* The browser then scrolls a focused control clear of the dock, even at its tallest. */
  :global(html) { scroll-padding-bottom: 9rem }

  /* The end of the page needs room to scroll out from under it. */
  :global(body) { padding-bottom: 6rem }

  /* Messages go above it, both the page's toasts and Stet's own notices. */
  :global(html) { --above-dock: 9rem }
  :global(.toasts) { --toasts-inset: auto 1rem var(--above-dock) auto }
  :global(#notices) { bottom: var(--above-dock) }

  /* Larger text makes it taller still, so this goes by its real height where the browser can. */
  @supports (anchor-name: --dock) {
    :global(html) { --above-dock: calc(anchor(--dock top) + 0.5rem) }
  }

  .dock {
    anchor-name: --dock;
    position: fixed;
    z-index: 2;
    bottom: 0.5rem;
    inset-inline: var(--edge);
    display: flex;
    align-items: center;
    justify-content: space-between;
    gap: 0.8rem;
    width: auto;
    padding: 0.5rem 0.8rem;
    border: 1px solid var(--ink);
    border-radius: 10px;
    background: var(--sheet);
    box-shadow: 0 4px 18px #0003;
    font-size: 0.82rem;
    line-height: 1.3;
    cursor: pointer;
  }
}

/* On paper it would cover the foot of every sheet. */
@media print {
  .dock { position: static }
}

b, small { display: block }
small { font-size: inherit }
.for { flex: none }
.for b { color: var(--tenant) }
.versus { text-align: right }
.versus b { color: var(--landlord) }
