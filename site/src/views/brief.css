.brief { display: grid; gap: 0.8rem; align-content: start; outline: none }

.shortlist {
  display: flex;
  flex-direction: column;
  gap: 0.45rem;
  padding: 0.8rem 1rem 1rem;
  border-top: 4px solid var(--tenant);
}

.shortlist > header {
  display: flex;
  align-items: baseline;
  justify-content: space-between;
  scroll-margin-top: 1.5rem;
}

h2 { font-size: 1.35rem }
h3 { font-size: 1.05rem; font-style: italic; line-height: 1.25 }
footer { display: flex; gap: 0.5rem; margin-top: 0.25rem }
footer button { flex: 1 }

.picks { display: flex; flex-direction: column; gap: 0.45rem }

.needs { display: grid; gap: 0.15rem; font-size: 0.82rem; line-height: 1.35 }
.needs li { margin: 0; padding-left: 0.5rem; border-left: 3px solid var(--rule) }
.needs .is-covered { border-color: var(--tenant) }
.needs .is-lost { border-color: var(--landlord) }

.vacancy {
  display: flex;
  align-items: baseline;
  gap: 0.7rem;
  padding: 0.5rem 0.8rem;
  border: 1px dashed var(--rule);
  border-radius: 6px;
  color: var(--faint);
  font-size: 0.9rem;
}

.vacancy b { font: 700 1.1rem var(--font-heading) }

.pick {
  display: flex;
  flex: 1;
  align-items: start;
  justify-content: space-between;
  min-width: 0;
  padding-block: 0.2rem;
}

.worth, .caution, .shortfall { font-size: 0.82rem; line-height: 1.35 }
.worth { color: var(--fallen); font-weight: 600 }
.gives-binding .worth, .gives-persuasive .worth { color: var(--tenant) }
.caution, .gives-unneeded .worth { color: var(--faint) }

/* Her cases scroll within their panel, so that no number of warnings can push the next one away. */
@media screen and (width >= 70rem) {
  .brief { display: flex; flex-direction: column }
  .shortlist { min-height: 12rem }

  /* The padding leaves room for a focus ring. */
  .picks { overflow-y: auto; margin: -3px -3px -0.45rem; padding: 3px 3px 0 }
  .picks > :global(*) { flex: none }

  /* A laptop may hide its scroll bars, so a shadow sticks to the foot while there's more below. At
     the end of the list, a blank strip covers it. */
  .picks::after, .picks::before { content: ""; flex: none; height: 0.45rem }

  .picks::after {
    position: sticky;
    bottom: 0;
    margin-top: -0.45rem;
    background: linear-gradient(transparent, color-mix(in srgb, var(--ink) 40%, transparent));
  }

  .picks::before { z-index: 1; order: 1; margin-top: -0.9rem; background: var(--sheet) }
}

@media (46rem <= width < 70rem) {
  .brief { grid-template-columns: 1fr 1fr; align-items: start }
}
