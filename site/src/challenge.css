/* It keeps its room while there's no best, so that the plan doesn't move under a finger. */
.challenge { display: flex; height: 1.5rem; }

.by-hand { width: min(30rem, 100vw - 2rem); }
.by-hand button { width: 100%; margin-top: 1rem; }
