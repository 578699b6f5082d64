.rival { display: flex; align-items: center; white-space: nowrap; }
#to-beat { margin-right: 0.5rem; color: var(--rival); font-weight: 600; }
button { flex: none; height: 1.75rem; min-height: 0; padding: 0 0.5rem; }

/* In the Compact layout of style.css it has one row, and its buttons are words without icons. */
@container compact (width > 0) {
  .rival { font-size: 0.8rem; }
  #to-beat { margin-right: 0.2rem; }
  button { padding: 0 0.3rem; color: var(--gold); font-size: 0.8rem; text-decoration: underline; }
  button :global(svg) { display: none; }
}

/* Where the bar is too narrow for the buttons' words, they're icons alone. */
@media (max-width: 23rem), (max-width: 56rem) and (max-height: 38rem) and (orientation: landscape), (max-height: 22rem) {
  button { --icon-only: ; width: 2.25rem; }
  button :global(svg) { display: block; }
}

/* With larger text, the buttons are narrow icons. No one query can ask both the window and the page. */
@container (max-width: 17.5rem) {
  button { --icon-only: ; width: 1.75rem; }
  button :global(svg) { display: block; }
}
