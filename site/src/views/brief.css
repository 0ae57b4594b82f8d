.brief { display: grid; gap: 0.8rem; align-content: start; outline: none }

.shortlist {
  display: grid;
  gap: 0.45rem;
  padding: 0.8rem 1rem 1rem;
  border-top: 4px solid var(--tenant);
}

.shortlist > header { display: flex; align-items: baseline; justify-content: space-between }
h2 { font-size: 1.35rem }
h3 { font-size: 1.05rem; font-style: italic; line-height: 1.25 }
footer { display: flex; gap: 0.5rem; margin-top: 0.25rem }
footer button { flex: 1 }

.vacancy {
  display: flex;
  align-items: baseline;
  gap: 0.7rem;
  padding: 0.5rem 0.8rem;
  border: 1px dashed var(--rule);
  border-radius: 6px;
  color: var(--faint);
  font-size: 0.9rem;
}

.vacancy b { font: 700 1.1rem var(--font-heading) }

.pick {
  display: flex;
  flex: 1;
  align-items: start;
  justify-content: space-between;
  min-width: 0;
  padding-block: 0.2rem;
}

.worth, .caution, .shortfall { font-size: 0.82rem; line-height: 1.35 }
.worth { color: var(--tenant); font-weight: 600 }
.caution { color: var(--faint) }
.gives-blocked .worth, .gives-lost .worth, .gives-undecided .worth { color: var(--fallen) }

.toggle {
  justify-self: start;
  border: 1px solid var(--rule);
  background: none;
  color: var(--tenant);
}

.toggle:hover { border-color: var(--tenant) }

.toggle[aria-pressed=true] {
  border-color: var(--tenant);
  background: var(--tenant);
  color: var(--sheet);
}

@media (46rem <= width < 70rem) {
  .brief { grid-template-columns: 1fr 1fr; align-items: start }
}
