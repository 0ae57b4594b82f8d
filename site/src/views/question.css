.question { display: flex; flex-wrap: wrap; gap: 0.6rem 0.9rem }
label { flex: 3 1 16rem; gap: 0.2rem }
label:last-child { flex: 1 1 10rem }
span { color: var(--faint); font-size: 0.87rem; font-weight: 400 }

select, input {
  width: 100%;
  height: 2.7rem;
  background-color: var(--sheet);
  color: var(--ink);
  font: 600 1.2rem var(--font-heading);
}
