.symbol {
  flex: none;
  width: 0.95rem;
  height: 0.95rem;
  fill: var(--sheet);
  stroke: currentColor;
  stroke-width: 2;
  stroke-linejoin: round;
}

.for-tenant { color: var(--tenant) }
.for-landlord { color: var(--landlord) }
.is-binding { fill: currentColor }
.is-undermined { color: var(--fallen); stroke-width: 2.4; stroke-linecap: round }
