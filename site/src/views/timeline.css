.ruler {
  --thumb: 1.1rem;
  position: relative;
  height: 1.9rem;
  margin: 0 var(--margin) 0 var(--gutter);
}

.ruler span {
  position: absolute;
  top: 0.65rem;
  color: var(--faint);
  font-size: 0.75rem;
  translate: -50% 0;
  pointer-events: none;
}

/* The slider overhangs by half its thumb, so that the thumb lines up with the map's date line. */
input {
  position: absolute;
  z-index: 1;
  inset: -0.9rem auto auto calc(var(--thumb) / -2);
  width: calc(100% + var(--thumb));
  max-width: none;
  height: 1.8rem;
  margin: 0;
  background: none;
  appearance: none;
  cursor: ew-resize;
}

input::-webkit-slider-runnable-track { height: 3px; background: var(--ink) }
input::-moz-range-track { height: 3px; background: var(--ink) }

input::-webkit-slider-thumb {
  width: var(--thumb);
  height: var(--thumb);
  margin-top: calc(1.5px - var(--thumb) / 2);
  border: 3px solid var(--ink);
  border-radius: 50%;
  background: var(--sheet);
  appearance: none;
}

input::-moz-range-thumb {
  box-sizing: border-box;
  width: var(--thumb);
  height: var(--thumb);
  border: 3px solid var(--ink);
  border-radius: 50%;
  background: var(--sheet);
}

.controls {
  display: flex;
  align-items: center;
  gap: 0.3rem 0.6rem;
  min-height: 3.1rem;
  padding: 0 1rem 0.5rem 0.4rem;
}

.buttons { display: flex; flex: none; gap: 0.1rem }
.play { width: 5.7rem }
.news { flex: 1; font: 1.03rem/1.25 var(--font-heading) }
.latest { flex: none; font-size: 0.87rem }

@media (width < 46rem) {
  .ruler span:nth-of-type(even) { display: none }
  .controls { flex-wrap: wrap; justify-content: space-between }
  .news { flex-basis: 100%; order: 1; min-height: 3.9rem; padding-left: 0.6rem }
}
