.rival { display: flex; align-items: center; margin: 0 0 0 auto; white-space: nowrap; }
#to-beat { margin-right: 0.5rem; color: var(--rival); font-weight: 600; }
button { flex: none; height: 1.75rem; min-height: 0; padding: 0 0.5rem; }

/* On a small screen it has one row under the title, where first the icons and then the words go. */
@media (max-width: 46rem), (orientation: portrait) and (max-width: 62rem), (max-height: 38rem) {
  .rival { width: 100%; font-size: 0.8rem; }
  #to-beat { margin-right: 0.2rem; }
  button { padding: 0 0.3rem; color: var(--gold); font-size: 0.8rem; text-decoration: underline; }
  button :global(svg) { display: none; }
}

@media (max-width: 23rem), (max-width: 56rem) and (max-height: 38rem) and (orientation: landscape), (max-height: 22rem) {
  button { --icon-only: ; width: 2.25rem; }
  button :global(svg) { display: block; }
}

@container (max-width: 17.5rem) {
  button { --icon-only: ; width: 1.75rem; }
  button :global(svg) { display: block; }
}
