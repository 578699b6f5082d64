.help { width: min(34rem, 100vw - 2rem); }
h2 { color: var(--gold); outline: none; }
p, ul { margin: 0.75rem 0; }
ul { padding-left: 1.1rem; list-style: disc; }
li + li { margin-top: 0.3rem; }
b { color: var(--gold); font-weight: 600; }
button { width: 100%; margin-top: 1rem; }
