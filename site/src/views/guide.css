.opener { margin-left: auto; align-self: center }

.guide {
  width: min(36rem, 100vw - 1.5rem);
  max-width: none;
  background: var(--sheet);
  color: var(--ink);
}

h2 { font-size: 1.5rem; outline: none }
dl { display: block; margin: 0 }
dt { margin-top: 0.9rem; color: var(--ink); font: 700 1.12rem var(--font-heading) }
dd { margin: 0.15rem 0 0 }

footer {
  display: flex;
  align-items: center;
  justify-content: space-between;
  gap: 1rem;
  margin-top: 1.2rem;
}

@media (width < 46rem) {
  .opener { margin-left: -0.6rem }
}
