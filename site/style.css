/* This sheet has the colors, the parts that several views share, and the layouts. A layout places
   each view, sizes it, and leaves things out. A view's own sheet in src/ styles what's inside it,
   and leaves its place and size alone, so nothing here has to override it.

   A window gets the last of these layouts that fits it. Sizes are in rem, which is 16 pixels.

     Layout         Window                                        Builds on
     Desktop        any
     Compact        up to 46 wide, or 62 if upright, or 38 tall   Desktop
     Sideways       on its side, and up to 38 tall                Compact
     Tablet         upright, and over 46 and up to 62 wide        Compact
     Short laptop   over 62 wide, and over 30 and up to 38 tall   Sideways
     Larger text    a page that's up to 17.5 wide                 whichever it would have had

   So an upright phone is just Compact, and a phone on its side is Sideways. Narrow windows and
   short ones are also trimmed, whatever their layout. Rules that come later win, so order matters.
   Each layout is one block, so Tablet and Short laptop both widen Compact's buttons again.

   CSS can't name a media query. So Compact and Sideways give their names to the page's container,
   and a view's sheet asks for one as in `@container compact (width > 0)`. Larger text is a query of
   that same container, which can't name itself by it, so the sheets that need it repeat its size. */
@import "stet/look";

@palette { color: #e8b44c; gray: warm }

:root {
  --font-heading: "Iowan Old Style", "Palatino Linotype", Palatino, "Book Antiqua", Georgia, serif;
  --night: #0b0910;
  --gold: #f2c46d;
  --rival: #ff8ad8;
  --dim: #a79fb3;
  --rule: #2a2436;
  background: var(--night);
}

body { background: var(--night); }

/* ---- Parts that several views share ---- */

.page dialog { border: 1px solid var(--rule); background: #15111d; }

/* A button that opens a hall, in the header or in the calendar. */
.hall-button {
  display: grid;
  place-content: center;
  justify-items: center;
  gap: 0.15rem;
  border: 1px solid var(--rule);
  font: 1.05rem / 1 var(--font-heading);
  font-variant-numeric: lining-nums;
  cursor: pointer;
}

.hall-button[aria-current] { border-color: var(--gold); background: #f2c46d1c; color: var(--gold); }

@media (forced-colors: active) {
  .hall-button[aria-current] { border-color: Highlight; background: Highlight; color: HighlightText; }
}

/* The words beside a button's icon. Inside anything that sets `--icon-only: ;`, they're left to
   screen readers. Elsewhere that variable is undefined, which voids each of these lines. */
.words {
  position: var(--icon-only) absolute;
  width: var(--icon-only) 1px;
  height: var(--icon-only) 1px;
  overflow: var(--icon-only) hidden;
  clip-path: var(--icon-only) inset(50%);
}

/* ---- Desktop: the plan is on the left, and the picture, the figures and the score beside it ---- */

.page {
  container-type: inline-size;
  display: grid;
  grid-template: auto minmax(0, 1fr) / minmax(0, 1fr);
  max-width: 110rem;
  height: 100dvh;
  min-height: 38rem;
  margin: auto;
  padding: 0 1.5rem;
  background: var(--night);
  color: #f1e9da;
}

.page > header {
  display: flex;
  align-items: center;
  gap: 0.5rem 1rem;
  min-height: 3.75rem;
  border-bottom: 1px solid var(--rule);
}

h1 { margin: 0 auto 0 0; color: var(--gold); font: italic 1.45rem var(--font-heading); }
h2 { margin: 0; font: 1.5rem var(--font-heading); }

main {
  display: grid;
  grid-template:
    "title side" auto
    "stage side" minmax(0, 1fr)
    "footer side" auto
    / minmax(0, 1fr) clamp(15rem, 24vw, 24rem);
  gap: 0.25rem 1.75rem;
  padding: 0.9rem 0;
}

main > hgroup { grid-area: title; display: flex; flex-wrap: wrap; align-items: baseline; gap: 0 1rem; }
.lesson { margin: 0; color: var(--dim); }
.rival { margin: 0 0 0 auto; }

main > aside { grid-area: side; display: flex; flex-direction: column; gap: 1rem; min-height: 0; }
#picture { width: min(100%, max(9rem, 100dvh - 27rem)); }
.score { padding-top: 0.9rem; border-top: 1px solid var(--rule); }

main > footer {
  grid-area: footer;
  display: flex;
  align-items: center;
  justify-content: space-between;
  gap: 0.25rem 1rem;
  min-height: 3rem;
}

.stage { grid-area: stage; position: relative; }

#plan {
  position: absolute;
  inset: 0;
  width: 100%;
  height: 100%;
  border-radius: 0.75rem;
  cursor: crosshair;
  touch-action: none;
  user-select: none;
}

#plan.can-grab { cursor: pointer; }

.progress { margin: 0; color: var(--gold); }
.progress.is-trouble { color: #ff9a86; }
.progress.is-watching { color: var(--rival); }

.toolbar, .settings { display: flex; flex: none; }
.toolbar .is-hidden { visibility: hidden; }

/* A toast at the bottom would cover the buttons that lead on. */
.toasts { --toasts-inset: 0.5rem auto auto 0.5rem; }

.nights { padding-inline: 0.6rem; }

.onward { display: flex; gap: 0.5rem; min-height: 2.5rem; margin-top: auto; }
.onward button { flex: 1; padding-inline: 0.5rem; }

/* ---- Trims for narrow windows ---- */

/* The line has to fit in two rows beside the buttons, or the plan would move as it changes. */
@media (max-width: 75rem) {
  .progress { font-size: 0.85rem; }
  .toolbar button { padding-inline: 0.4rem; }
}

/* On a phone, and in any other window that has no room for them, the four buttons lose their words. */
@media (max-width: 46rem), (orientation: landscape) and (max-width: 62rem), (max-height: 30rem) {
  .toolbar { --icon-only: ; }
}

/* Where the header is full, its buttons are narrower, and the title may take two lines. */
@media (max-width: 62rem) {
  h1 { flex: 1; line-height: 1.1; }
  .settings button { width: 2.1rem; min-width: 0; padding-inline: 0; }
  .nights { --icon-only: ; }
}

/* ---- Compact: the picture and the figures are above the plan, and the buttons below it ---- */

/* All that's needed to play shares the window, and the plan takes what's left. The score's row has
   no height, so it hangs below the window. The line and the buttons have room kept for them, so that
   the plan doesn't move under a finger. */
@media (max-width: 46rem), (orientation: portrait) and (max-width: 62rem), (max-height: 38rem) {
  .page { container-name: compact; min-height: 0; padding: 0 0.75rem; }
  .page > header { flex-wrap: wrap; padding: 0.15rem 0 0.4rem; gap: 0 0.25rem; }
  h1 { font-size: 1.25rem; }
  h2 { font-size: 1.15rem; }

  main {
    grid-template:
      "picture title title" auto
      "picture gauge gauge" auto
      "stage stage stage" minmax(9rem, 1fr)
      "line line line" auto
      "toolbar toolbar onward" minmax(2.75rem, auto)
      "score score score" 0
      / clamp(5rem, 23vw, 13rem) auto minmax(0, 1fr);
    gap: 0.3rem 0.6rem;
    padding: 0.4rem 0 0;
  }

  main > aside, main > footer { display: contents; }
  .lesson { font-size: 0.8rem; line-height: 1.25; }
  .rival { width: 100%; }
  .progress { grid-area: line; min-height: 2.6em; font-size: 0.85rem; line-height: 1.3; }
  .medallion { grid-area: picture; align-self: center; }
  .medallion figcaption { display: none; }
  .gauge { grid-area: gauge; }
  .score { grid-area: score; align-self: start; padding-bottom: 1rem; }
  .toolbar { grid-area: toolbar; align-self: center; }
  .toolbar button { width: 2.5rem; padding-inline: 0; }
  .onward { grid-area: onward; align-items: center; gap: 0.3rem; margin: 0; }
  .onward button { min-width: 0; padding: 0 0.3rem; font-size: 0.85rem; line-height: 1.1; white-space: normal; }
}

/* ---- Sideways: the plan and its line are on the left, and the rest beside them ---- */

@media (max-height: 38rem) and (orientation: landscape) {
  .page { container-name: compact sideways; }
  .page > header { flex-wrap: nowrap; min-height: 2.75rem; padding: 0; }
  h1 { font-size: 1.05rem; }

  main {
    grid-template:
      "stage title" auto
      "stage picture" 1fr
      "stage gauge" auto
      "stage toolbar" auto
      "line onward" minmax(2.75rem, auto)
      "score score" 0
      / minmax(0, 1fr) clamp(13.5rem, 28vw, 20rem);
  }

  /* The picture takes the height that's left, which is a row less with a rival. */
  main:has(.rival) { --rival-row: 1.75rem; }
  #picture { width: clamp(2rem, 100dvh - 18rem - var(--rival-row, 0rem), 100%); }
  .progress { align-self: center; }
  .toolbar button { flex: 1; }
}

/* ---- Tablet: the score is in the window, beside the figures, and the buttons have words ---- */

@media (46rem < width <= 62rem) and (orientation: portrait) {
  main {
    grid-template:
      "picture title title" auto
      "picture gauge score" auto
      "stage stage stage" minmax(9rem, 1fr)
      "line line line" auto
      "toolbar toolbar onward" minmax(2.75rem, auto)
      / clamp(5rem, 23vw, 13rem) minmax(0, 1fr) 15rem;
    column-gap: 1rem;
    padding-bottom: 0.3rem;
  }

  .rival { width: auto; }
  .lesson { order: 1; }
  .score { align-self: end; padding-bottom: 0; border: 0; }
  .toolbar button { flex: none; width: auto; padding-inline: 0.6rem; }
}

/* ---- Short laptop: the score is under the figures, and the buttons in a row with the line ---- */

@media (width > 62rem) and (30rem < height <= 38rem) {
  main {
    grid-template:
      "stage stage title" auto
      "stage stage picture" 1fr
      "stage stage gauge" auto
      "stage stage score" auto
      "line toolbar onward" minmax(2.75rem, auto)
      / minmax(0, 1fr) auto clamp(13.5rem, 28vw, 20rem);
    padding-bottom: 0.3rem;
  }

  #picture { width: calc(100dvh - 24.5rem - var(--rival-row, 0rem)); }
  .score { padding-bottom: 0; }
  .toolbar button { flex: none; width: auto; padding-inline: 0.6rem; }
}

/* ---- Trims for short windows ---- */

/* In the shortest windows, the lesson and the picture give up room to the plan. */
@media (max-height: 32rem) and (orientation: portrait), (max-height: 19rem) {
  main { row-gap: 0.15rem; }
  .lesson { display: none; }
  .medallion { max-width: 4.5rem; justify-self: center; }
}

/* On a small phone on its side, a rival takes the picture's row, and the picture goes beside it. */
@media (max-height: 22rem) and (orientation: landscape) {
  main:has(.rival) .medallion { grid-area: title; place-self: end; }
  main:has(.rival) #picture { width: 1.75rem; }
  .rival { width: calc(100% - 2rem); margin: 0; }
}

/* ---- Larger text: the figures and each set of buttons get a row of their own ---- */

/* This asks the page, since a media query's rem doesn't follow every way of enlarging text. */
@container (max-width: 17.5rem) {
  h1 { line-height: 1.15; }

  main {
    grid-template:
      "picture title" auto
      "gauge gauge" auto
      "stage stage" minmax(160px, 1fr)
      "line line" auto
      "toolbar toolbar" auto
      "onward onward" 2.75rem
      "score score" 0
      / 3.5rem minmax(0, 1fr);
    row-gap: 0.15rem;
  }

  .progress { min-height: 3.9em; }
  .toolbar button { flex: 1; }
}
