@import "stet/look";

@palette { color: #e8b44c; gray: warm }

:root {
  --font-heading: "Iowan Old Style", "Palatino Linotype", Palatino, "Book Antiqua", Georgia, serif;
  --night: #0b0910;
  --gold: #f2c46d;
  --dim: #a79fb3;
  --rule: #2a2436;
  background: var(--night);
}

body { background: var(--night); }

.page {
  display: grid;
  grid-template: auto minmax(0, 1fr) / minmax(0, 1fr);
  max-width: 110rem;
  height: 100dvh;
  min-height: 38rem;
  margin: auto;
  padding: 0 1.5rem;
  background: var(--night);
  color: #f1e9da;
}

.page > header {
  display: flex;
  align-items: center;
  gap: 0.5rem 1rem;
  min-height: 3.75rem;
  border-bottom: 1px solid var(--rule);
}

h1 { margin: 0 auto 0 0; color: var(--gold); font: italic 1.45rem var(--font-heading); }
h2 { margin: 0; font: 1.5rem var(--font-heading); }

main {
  display: grid;
  grid-template:
    "title side" auto
    "stage side" minmax(0, 1fr)
    "footer side" auto
    / minmax(0, 1fr) clamp(15rem, 24vw, 24rem);
  gap: 0.25rem 1.75rem;
  padding: 0.9rem 0;
}

main > hgroup { grid-area: title; display: flex; flex-wrap: wrap; align-items: baseline; gap: 0 1rem; }
main > hgroup p { margin: 0; color: var(--dim); }
main > aside { grid-area: side; display: flex; flex-direction: column; gap: 1rem; min-height: 0; }

main > footer {
  grid-area: footer;
  display: flex;
  align-items: center;
  justify-content: space-between;
  gap: 0.25rem 1rem;
  min-height: 3rem;
}

.stage { grid-area: stage; position: relative; }

#plan {
  position: absolute;
  inset: 0;
  width: 100%;
  height: 100%;
  border-radius: 0.75rem;
  cursor: crosshair;
  touch-action: none;
  user-select: none;
}

#plan.can-grab { cursor: pointer; }

.progress { margin: 0; color: var(--gold); }
.progress.is-trouble { color: #ff9a86; }

.toolbar, .settings { display: flex; flex: none; }

.onward { display: flex; gap: 0.5rem; min-height: 2.5rem; margin-top: auto; }
.onward button { flex: 1; }

/* A phone on its side has room for only the plan, so the rest is reached by scrolling. */
@media (max-height: 38rem) {
  .page { height: auto; }
  main { grid-template-rows: auto calc(100dvh - 3.5rem) auto; }
}

@media (max-width: 75rem) {
  .toolbar span { position: absolute; width: 1px; height: 1px; overflow: hidden; clip-path: inset(50%); }
}

/* On a tall screen the plan is turned on its side, and the picture goes above it, to stay in view. */
@media (max-width: 46rem), (orientation: portrait) and (max-width: 62rem) {
  .page { height: auto; padding: 0 0.75rem; }
  .page > header { flex-wrap: wrap; padding: 0.4rem 0 0.5rem; gap: 0.25rem; }
  h1 { font-size: 1.25rem; }
  h2 { font-size: 1.25rem; }

  main {
    grid-template:
      "title title"
      "picture gauge"
      "stage stage" clamp(24rem, 100dvh - 15rem - 27vw, 154vw)
      "footer footer"
      "onward onward"
      "score score"
      / clamp(6.5rem, 27vw, 13rem) minmax(0, 1fr);
    gap: 0.4rem 0.75rem;
    padding-top: 0.5rem;
  }

  main > aside { display: contents; }
  main > hgroup p, .progress { font-size: 0.85rem; line-height: 1.3; }
  .medallion { grid-area: picture; }
  .gauge { grid-area: gauge; }
  .score { grid-area: score; }
  .onward { grid-area: onward; min-height: 0; }
  .toolbar button { padding-inline: 0.6rem; }
}
