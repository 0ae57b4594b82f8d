.against {
  display: flex;
  flex-direction: column;
  gap: 0.5rem;
  padding: 0.8rem 1rem;
  border-top: 4px solid var(--landlord);
}

.eyebrow { color: var(--landlord) }
h3 { font-size: 1.2rem; font-style: italic; line-height: 1.2 }
.none { color: var(--faint) }

footer { display: contents; font-size: 0.87rem }

footer b {
  margin-bottom: -0.5rem;
  padding-top: 0.4rem;
  border-top: 1px solid var(--rule);
  background: var(--sheet);
}

/* The count stays in view when a long shortlist pushes the end of the panel out of the window. */
@media (width >= 70rem) {
  footer b { position: sticky; bottom: 0 }
}

li { margin: 0; font: italic 0.98rem/1.4 var(--font-heading) }
