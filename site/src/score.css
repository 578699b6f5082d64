ul { display: grid; gap: 0.25rem; margin: 0; padding: 0; list-style: none; }
li { display: flex; align-items: center; justify-content: space-between; color: var(--dim); }
li.is-met { color: var(--gold); }

.flames { display: inline-flex; }
.flames span { display: flex; color: #3a3348; }
.flames .is-lit { color: var(--gold); }
.flames :global(svg) { width: 1.15em; height: 1.15em; fill: currentColor; stroke-width: 1; }
li:not(.is-met) .is-lit { color: #8b8399; }

/* Here color can't tell flames apart. The unlit ones go, and an unmet limit's are hollow. */
@media (forced-colors: active) {
  .flames span { visibility: hidden; }
  .flames .is-lit { visibility: inherit; color: inherit; }
  li:not(.is-met) :global(svg) { fill: none; stroke-width: 1.5; }
}

.best { display: flex; justify-content: space-between; min-height: 1.5rem; margin: 0.6rem 0 0; }

/* The switch shares a row, since the shortest roomy windows have no height to spare. */
.last-row { display: flex; flex-wrap: wrap; }

.short-candle {
  display: flex;
  align-items: center;
  gap: 0.35rem;
  height: 1.5rem;
  margin-left: auto;
  font-size: 0.8rem;
  white-space: nowrap;
}
