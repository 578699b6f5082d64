nav { display: flex; gap: 0.3rem; }

button { width: 2.6rem; height: 2.7rem; border-radius: 1.3rem 1.3rem 0.25rem 0.25rem; color: var(--dim); }
button:hover { border-color: var(--dim); }
button > :global(.flames) { font-size: 0.55rem; }

/* In a narrow window, the halls get a row of their own. */
@media (max-width: 46rem) {
  nav { order: 1; width: 100%; gap: 0.2rem; }
  button { flex: 1; width: auto; min-width: 0; height: 2.4rem; }
}

/* In the Sideways layout of style.css, the halls share the header's one row, however narrow it is. */
@container sideways (width > 0) {
  nav { order: 0; width: auto; gap: 0.2rem; }
  button { flex: none; width: 2.1rem; height: 2.3rem; }
}

/* With larger text, the flames still have to fit their buttons. */
@container (max-width: 17.5rem) {
  button > :global(.flames) { font-size: 2.3vw; }
}
