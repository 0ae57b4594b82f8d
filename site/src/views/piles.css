.piles {
  display: grid;
  grid-template-columns: repeat(3, minmax(0, 1fr));
  gap: 1rem;
  align-items: start;
}

.pile { display: grid; gap: 0.7rem }
.pile > header { padding-top: 0.45rem; border-top: 4px solid var(--ink) }
.pile-persuasive > header { border-top-style: double }
.pile-undermined > header { border-top: 4px dotted var(--fallen) }
h2 { font-size: 1.35rem }
.tally { margin-left: 0.2rem; color: var(--faint); font: 400 0.95rem var(--font-sans) }

.case { display: grid; gap: 0.65rem; padding: 0.8rem 0.9rem }
.pile-undermined .case { background: none }
h3 { font-size: 1.15rem; font-style: italic; line-height: 1.2 }

.shared { display: flex; flex-wrap: wrap; gap: 0.25rem }

.shared li {
  margin: 0;
  padding: 0.1rem 0.5rem;
  border-radius: 1rem;
  background: var(--wash);
  font-size: 0.78rem;
}

.nothing { padding: 1rem; border: 1px dashed var(--rule); border-radius: 10px; color: var(--faint) }

@media (width < 46rem) {
  .piles { grid-template-columns: minmax(0, 1fr); gap: 1.6rem }
}
