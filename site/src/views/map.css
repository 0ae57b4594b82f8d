.map { --gutter: 10.5rem; --lane: 2.75rem; --margin: 1rem; overflow: hidden }
.chart { position: relative }
.plot { position: absolute; inset: 0 var(--margin) 0 var(--gutter) }

/* The lanes are headed by the court hierarchy, drawn as a tree. */
.lane {
  position: relative;
  display: flex;
  align-items: center;
  height: var(--lane);
  padding-left: var(--indent);
  border-top: 1px solid color-mix(in srgb, var(--rule) 55%, transparent);
  transition: background-color 0.25s;
}

.lane:last-child { border-bottom: 1px solid var(--rule) }
.lane.binds { background: var(--wash) }
.level-supreme { --indent: 0.5rem }
.level-appeal { --indent: 1.5rem }
.level-tribunal { --indent: 2.7rem }

.lane:not(.level-supreme)::before {
  content: "";
  position: absolute;
  inset: auto auto 50% calc(var(--indent) - 0.55rem);
  width: 0.5rem;
  height: calc(var(--lane) - 0.8rem);
  border: solid color-mix(in srgb, var(--faint) 60%, var(--sheet));
  border-width: 0 0 1px 1px;
}

.level-tribunal + .lane.level-tribunal::before { height: var(--lane) }
.level-tribunal + .lane.level-appeal::before { height: calc(3 * var(--lane)) }

.lane button {
  padding: 0.15rem 0.5rem;
  border-radius: 1rem;
  font-size: 0.87rem;
  white-space: nowrap;
  cursor: pointer;
}

.lane.binds button { font-weight: 600 }
.lane button:hover { background: var(--rule) }
.lane button[aria-pressed=true] { background: var(--ink); color: var(--sheet) }
.code { display: none }

.threads {
  position: absolute;
  inset: 0;
  width: 100%;
  height: 100%;
  overflow: visible;
  pointer-events: none;
}

path {
  fill: none;
  stroke: var(--faint);
  stroke-width: 1;
  opacity: 0.45;
  vector-effect: non-scaling-stroke;
  transition: opacity 0.2s;
}

.tie-relies_on_fallen {
  stroke: var(--fallen);
  stroke-dasharray: 4 3;
  stroke-width: 1.2;
  opacity: 0.75;
}

.tie-overrules { stroke: var(--fallen); stroke-width: 2; opacity: 0.85 }
.threads:has(.is-lit) path { opacity: 0.1 }
.threads path.is-lit.is-lit { stroke-width: 2.2; opacity: 1 }

.node {
  position: absolute;
  display: flex;
  gap: 1px;
  width: auto;
  padding: 3px;
  border-radius: 1rem;
  background: var(--sheet);
  box-shadow: 0 0 0 1px var(--rule);
  translate: -50% -50%;
  cursor: pointer;
  transition: opacity 0.25s;
}

.node:hover { box-shadow: 0 0 0 1.5px var(--ink) }
.node.is-faded:not(:hover, :focus-visible) { opacity: 0.35 }

.name {
  position: absolute;
  inset: auto auto calc(100% - 1px) 50%;
  font: italic 600 0.82rem/1.1 var(--font-heading);
  text-shadow: 0 0 3px var(--sheet), 0 0 3px var(--sheet), 0 0 3px var(--sheet);
  translate: -50% 0;
}

.guest { width: 0.6rem; height: 0.6rem; margin: 0.17rem; background: var(--faint) }

.to-come {
  position: absolute;
  width: 6px;
  height: 6px;
  border-radius: 50%;
  background: var(--faint);
  opacity: 0.5;
  translate: -50% -50%;
}

.future {
  position: absolute;
  inset-block: 0;
  right: calc(-1 * var(--margin));
  border-left: 2px solid var(--ink);
  background: repeating-linear-gradient(135deg, transparent 0 5px, color-mix(in srgb, var(--rule) 60%, transparent) 5px 6px);
  margin-left: -1px;
}

.legend {
  display: flex;
  flex-wrap: wrap;
  gap: 0.15rem 0.85rem;
  padding: 0.55rem 1rem;
  color: var(--faint);
  font-size: 0.78rem;
}

.legend li { display: flex; align-items: center; gap: 0.28rem; margin: 0 }
.legend i { width: 1.1rem }
.legend .key-guest { width: 0.6rem; height: 0.6rem; margin: 0.17rem; background: var(--faint) }
.key-relies { border-top: 1px solid var(--faint) }
.key-fallen { border-top: 1.5px dashed var(--fallen) }
.key-overrules { border-top: 2px solid var(--fallen) }
.key-binds { height: 0.75rem; border: 1px solid var(--rule); background: var(--wash) }

@media (prefers-reduced-motion: no-preference) {
  .node { animation: arrive 0.3s ease-out }
  @keyframes arrive { from { scale: 0.3 } }
}

@media (width < 46rem) {
  .map { --gutter: 4.3rem; --margin: 0.7rem }
  .level-supreme { --indent: 0.1rem }
  .level-appeal { --indent: 0.95rem }
  .level-tribunal { --indent: 1.8rem }
  .lane button { padding: 0.3rem; font-size: 0.72rem }
  .long { display: none }
  .code { display: inline }
  .name { font-size: 0.68rem }
  .name.is-crowded { translate: -85% 0 }
}
