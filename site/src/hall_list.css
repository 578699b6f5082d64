nav { display: flex; gap: 0.3rem; }

button {
  display: grid;
  place-content: center;
  justify-items: center;
  gap: 0.15rem;
  width: 2.6rem;
  height: 2.7rem;
  border: 1px solid var(--rule);
  border-radius: 1.3rem 1.3rem 0.25rem 0.25rem;
  color: var(--dim);
  font: 1.05rem / 1 var(--font-heading);
  font-variant-numeric: lining-nums;
  cursor: pointer;
}

button:hover { border-color: var(--dim); }
button[aria-current] { border-color: var(--gold); background: #f2c46d1c; color: var(--gold); }
button > :global(.flames) { font-size: 0.55rem; }

@media (forced-colors: active) {
  button[aria-current] { border-color: Highlight; background: Highlight; color: HighlightText; }
}

@media (max-width: 46rem) {
  nav { order: 1; width: 100%; gap: 0.2rem; }
  button { flex: 1; width: auto; min-width: 0; height: 2.4rem; }
}

@media (max-height: 38rem) and (orientation: landscape) {
  nav { order: 0; width: auto; gap: 0.2rem; }
  button { flex: none; width: 2.1rem; height: 2.3rem; }
}

@container (max-width: 17.5rem) {
  button > :global(.flames) { font-size: 2.3vw; }
}
