/* It keeps its room while there's no best, so that the plan doesn't move under a finger. */
.challenge { display: flex; height: 1.5rem; }

.by-hand { width: min(30rem, 100vw - 2rem); border: 1px solid var(--rule); background: #15111d; }
.by-hand button { width: 100%; margin-top: 1rem; }
