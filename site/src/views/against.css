.against {
  display: flex;
  flex-direction: column;
  gap: 0.5rem;
  padding: 0.8rem 1rem;
  border-top: 4px solid var(--landlord);
}

.eyebrow { color: var(--landlord) }
h3 { font-size: 1.2rem; font-style: italic; line-height: 1.2 }
.aside { font-size: 0.82rem; font-weight: 600; line-height: 1.35 }
.none { color: var(--faint) }

footer { display: contents; font-size: 0.87rem }

footer b {
  margin-bottom: -0.5rem;
  padding-top: 0.4rem;
  border-top: 1px solid var(--rule);
  background: var(--sheet);
}

/* Beside a long shortlist this panel gives way first, until it has room for one ruling. The case's
   name and the count stay put, and the rest scrolls. */
@media screen and (width >= 70rem) {
  .against:has(header) {
    flex-shrink: 10000;
    min-height: 12.5rem;
    overflow-y: auto;
    scroll-padding-block: 3.5rem 2.5rem;
  }

  .against:has(.aside) { min-height: 13.6rem; scroll-padding-top: 4.6rem }

  header { position: sticky; top: -0.8rem; background: var(--sheet) }
  footer b { position: sticky; bottom: -0.8rem; padding-bottom: 0.3rem }
}

li { margin: 0; font: italic 0.98rem/1.4 var(--font-heading) }
