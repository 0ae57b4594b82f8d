.against { display: grid; gap: 0.5rem; padding: 0.8rem 1rem; border-top: 4px solid var(--landlord) }
.eyebrow { color: var(--landlord) }
h3 { font-size: 1.2rem; font-style: italic; line-height: 1.2 }
.none { color: var(--faint) }

footer {
  margin-top: 0.15rem;
  padding-top: 0.55rem;
  border-top: 1px solid var(--rule);
  font-size: 0.87rem;
}

li { margin: 0; font: italic 0.98rem/1.4 var(--font-heading) }
