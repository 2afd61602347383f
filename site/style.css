@import "stet/look";

/* The blue of a technical drawing. The build works out the other colors from it. */
@palette { color: #1d5a9e; gray: cool }

:root {
  --radius: 6px;
  --page-edge: clamp(.75rem, 2vw, 2rem);
  --agreed-fill: light-dark(#e6f4ea, #14301f);
  --agreed-ink: light-dark(#1b6b38, #7fd69b);
  --proposed-fill: light-dark(#fff5d9, #382d0e);
  --proposed-ink: light-dark(#805500, #f0c463);
  --objected-fill: light-dark(#fde8e6, #401b19);
  --objected-ink: light-dark(#b3261e, #ff9d94);
}

/* What's left of the window under a sequence's heading and tabs. */
.sequence { --under-tabs: max(20rem, 100dvh - var(--look-bars) - 10.75rem) }

/* A name may be one long word, which would otherwise widen whatever it's in. */
main, dialog { overflow-wrap: anywhere }

.shell > header { padding-inline: var(--page-edge) }
.error-page { margin: 1.5rem }
.error-page h1 { font-size: 1.25rem }

.doorway { padding-block-start: 12vh }
.doorway > hgroup { text-align: center }
.doorway > hgroup p { margin-inline: auto }
.doorway > hgroup svg { width: 2.5rem; height: 2.5rem; color: var(--primary-text) }
.doorway > hgroup strong { display: block; font-size: 1.6rem }

.sign-in h1 { font-size: 1.2rem }
.sign-in { width: 100%; max-width: 24rem; margin-inline: auto }
.signed-out { visibility: hidden }
.sign-in-again { width: 26rem; border: 0; background: none; box-shadow: none }
.sign-in-again[open] { display: grid; gap: 1rem }
.sign-in-again > .row { order: -1 }
.sign-in-again::backdrop { background: var(--background) }
fieldset[name=code] { display: contents }

/* Each standing differs by more than its color, so the grid still reads on paper. */
.is-agreed { background: var(--agreed-fill); --edge: var(--agreed-ink) }
.is-proposed { background: var(--proposed-fill); --edge: var(--proposed-ink) }
.is-objected { background: var(--objected-fill); --edge: var(--objected-ink) }
.is-blank {
  background: repeating-linear-gradient(135deg, transparent 0 6px, var(--border) 6px 7px);
  --edge: var(--muted-foreground);
}

/* The card of an agreed outcome or a proposal. */
.answer { display: grid; gap: .5rem; padding: .75rem; border-inline-start: 3px solid var(--edge); border-radius: var(--radius) }
.answer h3 { margin: 0; color: var(--edge); font-size: .75rem; letter-spacing: .05em; text-transform: uppercase }
.answer > .outcome { font-size: 1.1rem; font-weight: 600 }
.answer :is(p, blockquote) { margin: 0; white-space: pre-line }
.answer blockquote { padding: 0; border: 0; color: var(--objected-ink) }
.answer [role=alert] { padding: .5rem; background: var(--card); border: 1px solid var(--edge); border-radius: var(--radius) }

/* A drawing with a panel beside it. Each scrolls by itself, so that the panel's buttons stay put. */
.with-drawing { display: grid; grid-template-columns: minmax(0, 1fr); gap: 1.25rem; align-items: start }
.with-drawing > aside { order: -1; box-sizing: border-box }
@media screen and (min-width: 60.1rem) {
  .with-drawing { grid-template-columns: minmax(0, 1fr) 26rem }
  .with-drawing > * { max-height: var(--under-tabs); overflow-y: auto }
  .with-drawing > aside { order: 0 }
}

@media print {
  .shell > header, .sequence :is(nav, button, form, .next-links) { display: none }
}
