.ruling { display: grid; gap: 0.2rem }
.point { display: flex; align-items: center; gap: 0.4rem; color: var(--faint); font-size: 0.82rem }
.point b { color: var(--ink) }
.rule { font: 1.03rem/1.3 var(--font-heading) }
.has-fallen .rule { color: var(--faint) }
s { text-decoration-color: color-mix(in srgb, var(--fallen) 55%, transparent) }
.doubt { color: var(--faint); font-size: 0.82rem; line-height: 1.35 }
.flag { margin-top: 0.2rem; color: var(--fallen); font-size: 0.82rem; font-weight: 600 }

.chain {
  padding: 0.4rem 0.55rem;
  border-radius: 6px;
  background: color-mix(in srgb, var(--fallen) 7%, transparent);
  font-size: 0.82rem;
  line-height: 1.35;
}

/* Each step is a bead, on a thread that runs down to the overruling. */
.chain li { position: relative; padding-left: 1rem }
.chain li:not(:last-child) { padding-bottom: 0.3rem }
.chain li::before, .chain li:not(:last-child)::after { content: ""; position: absolute }

.chain li::before {
  inset: 0.35em auto auto 0;
  width: 8px;
  height: 8px;
  border: 1.5px solid var(--fallen);
  border-radius: 50%;
}

.chain li::after {
  inset: calc(0.35em + 8px) auto -0.35em 3.5px;
  border-left: 1px solid var(--fallen);
}

.chain li:last-child::before { background: var(--fallen) }
