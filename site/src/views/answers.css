.answers {
  display: grid;
  grid-template-columns: repeat(4, minmax(0, 1fr));
  gap: 0.8rem 1rem;
  margin: 0;
}

.answers > div {
  --tone: var(--faint);
  display: grid;
  grid-template-rows: 1fr auto auto;
  gap: 0.1rem;
  padding-left: 0.7rem;
  border-left: 3px solid var(--tone);
}

.answers > .for-tenant { --tone: var(--tenant) }
.answers > .for-landlord { --tone: var(--landlord) }
dt { color: var(--ink); font-size: 0.87rem; font-weight: 400; line-height: 1.3 }
dd { margin: 0; color: var(--faint); font: 0.98rem/1.3 var(--font-heading) }
b { margin-right: 0.25rem; color: var(--tone); font-size: 1.2rem }

.need {
  gap: 0.25rem;
  margin-top: 0.2rem;
  padding-inline: 0.35rem 0.5rem;
  border: 1px solid var(--rule);
  background: none;
  color: var(--ink);
  font: 400 0.82rem/1.2 var(--font-sans);
  white-space: normal;
}

.need:hover { border-color: var(--ink) }
.need[aria-pressed=true] { border-color: var(--ink); background: var(--ink); color: var(--sheet) }

@media (width < 46rem) {
  .answers { grid-template-columns: repeat(2, minmax(0, 1fr)) }
}
