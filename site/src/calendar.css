/* There's always room for six weeks, so that the buttons stay put as the months are turned. */
.calendar {
  width: min(28rem, 100vw - 1rem);
  max-width: none;
  height: min(25rem, 100dvh - 0.5rem);
  max-height: none;
  padding: min(1rem, 2vmin);
}

.calendar[open] { display: grid; grid-template: auto minmax(0, 1fr) / minmax(0, 1fr); gap: 0; }

header { display: flex; align-items: center; gap: 0; margin: 0; }
header button { flex: none; margin: 0; width: min(2.5rem, 12vw); height: min(2.5rem, 13dvh); min-width: 0; min-height: 0; }
h2 { flex: 1; margin: 0 0 0 0.3rem; color: var(--gold); font-size: min(1.3rem, 6vw); }
h2:focus-visible { border-radius: 0.2rem; outline: 2px solid var(--ring); }

.month { display: grid; grid-template: auto repeat(6, minmax(0, 1fr)) / repeat(7, minmax(0, 1fr)); gap: 2px; margin: 0; }
.month > span { color: var(--dim); font-size: 0.75rem; text-align: center; }

.month button { grid-template-rows: auto 0.7rem; min-width: 0; min-height: 0; border-radius: 0.4rem; }
.month button:enabled:hover { border-color: var(--dim); }
.month button:disabled { opacity: 0.5; cursor: default; }
.month button > :global(.flames) { font-size: min(0.6rem, 2.8vw); }

/* An address may name tomorrow, which is then both disabled and open. */
.month button:disabled:not([aria-current]) { border-color: transparent; color: var(--dim); }

/* On a phone on its side, a night's flames go beside its number. */
@media (max-height: 22rem) {
  .month button { grid-template: auto / 1.2rem 2.1rem; align-items: center; font-size: 0.95rem; }
}
