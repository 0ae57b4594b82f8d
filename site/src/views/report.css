.report { width: min(34rem, 100vw); max-width: 100vw; background: var(--sheet); color: var(--ink) }
article { display: grid; gap: 0.8rem }
nav { display: flex; align-items: center; margin: -0.6rem -0.6rem -0.5rem }
.close { margin-left: auto }
h2 { font-size: 1.8rem; font-style: italic; line-height: 1.15 }
.story { font: 1.15rem/1.4 var(--font-heading) }
.reach { padding: 0.55rem 0.75rem; border-radius: 6px; background: var(--wash); font-size: 0.92rem }

.cite-as {
  display: flex;
  align-items: center;
  justify-content: space-between;
  gap: 0.8rem;
  padding: 0.55rem 0.75rem;
  border: 1px solid var(--rule);
  border-radius: 6px;

  button { flex: none }
}

.citation { font: 1.03rem/1.35 var(--font-heading) }

.history {
  display: grid;
  gap: 0.6rem;
  margin-top: 0.4rem;
  padding-top: 1rem;
  border-top: 1px solid var(--rule);
}

dl { display: grid; grid-template-columns: 5.5rem 1fr; gap: 0.4rem; margin: 0; font-size: 0.88rem }
dt { color: var(--faint); font-weight: 400 }
dd { display: grid; gap: 0.2rem; margin: 0 }
b { font-weight: 600 }
.is-overruled { color: var(--fallen) }
