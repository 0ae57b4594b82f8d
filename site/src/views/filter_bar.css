.filters { display: grid; gap: 0.6rem }
.line { display: flex; flex-wrap: wrap; align-items: center; gap: 0.4rem }
.line:last-child { column-gap: 1.1rem }
.eyebrow { margin-right: 0.3rem }

.fact {
  min-height: 1.9rem;
  padding: 0 0.7rem;
  border: 1px solid var(--rule);
  border-radius: 1rem;
  background: var(--sheet);
  color: var(--ink);
  font-size: 0.87rem;
  font-weight: 400;
}

.fact:hover { border-color: var(--ink) }
.fact[aria-pressed=true] { border-color: var(--ink); background: var(--ink); color: var(--sheet) }

.other-way {
  display: flex;
  align-items: center;
  gap: 0.45rem;
  margin-left: auto;
  padding: 0.35rem 0.7rem;
  border-radius: 6px;
  background: color-mix(in srgb, var(--landlord) 13%, transparent);
  font-size: 0.92rem;
}

.is-clear { background: var(--wash) }

@media (width < 46rem) {
  .other-way, .eyebrow { width: 100% }
}
