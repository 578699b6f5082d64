p.rival { display: flex; align-items: center; white-space: nowrap; }
#to-beat { margin-right: 0.5rem; color: var(--rival); font-weight: 600; }
button { flex: none; height: 2rem; min-height: 0; padding: 0 0.5rem; }
