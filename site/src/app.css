.page { max-width: 92rem; margin: 0 auto; padding: 0 1.75rem 3rem }

.masthead {
  display: flex;
  flex-wrap: wrap;
  align-items: baseline;
  gap: 0.1rem 1rem;
  padding: 1rem 0 0.7rem;
  margin-bottom: 1.1rem;
  border-bottom: 3px double var(--ink);

  h1 { font-size: 1.7rem; font-weight: 700; letter-spacing: -0.01em }
  p { color: var(--faint) }
}

main { display: flex; flex-direction: column; gap: 1.25rem; min-width: 0 }

@media (width < 40rem) {
  .page { padding-inline: 0.9rem }
}
