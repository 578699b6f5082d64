.medallion { margin: 0; text-align: center; }

canvas {
  display: block;
  aspect-ratio: 1;
  margin: auto;
  border-radius: 50%;
  box-shadow: 0 0 0 1px var(--rule);
  transition: box-shadow 1.5s;
}

figcaption { margin-top: 0.5rem; color: var(--dim); font: italic 1.1rem var(--font-heading); }

.is-complete canvas { box-shadow: 0 0 3.5rem #f2b13d55; }
.is-complete figcaption { color: var(--gold); }
