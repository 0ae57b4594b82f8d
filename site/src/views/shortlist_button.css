.toggle {
  justify-self: start;
  border: 1px solid var(--rule);
  background: none;
  color: var(--tenant);
}

.toggle:hover { border-color: var(--tenant) }

.toggle[aria-pressed=true] {
  border-color: var(--tenant);
  background: var(--tenant);
  color: var(--sheet);
}
