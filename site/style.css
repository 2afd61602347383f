@import "stet/look";

/* The blue of a technical drawing. The build works out the other colors from it. */
@palette { color: #1d5a9e; gray: cool }

:root {
  --radius: 6px;
  --agreed-fill: light-dark(#e6f4ea, #14301f);
  --agreed-ink: light-dark(#1b6b38, #7fd69b);
  --proposed-fill: light-dark(#fff5d9, #382d0e);
  --proposed-ink: light-dark(#805500, #f0c463);
  --objected-fill: light-dark(#fde8e6, #401b19);
  --objected-ink: light-dark(#b3261e, #ff9d94);
}

.doorway { padding-block-start: 12vh }
.doorway > hgroup { text-align: center }
.doorway > hgroup svg { width: 2.5rem; height: 2.5rem; color: var(--primary-text) }
.doorway > hgroup strong { display: block; font-size: 1.6rem }

.sign-in { width: 100%; max-width: 24rem; margin-inline: auto }
.signed-out { visibility: hidden }
.sign-in-again { width: 26rem; border: 0; background: none; box-shadow: none }
.sign-in-again[open] { display: grid; gap: 1rem }
.sign-in-again > .row { order: -1 }
.sign-in-again::backdrop { background: var(--background) }
fieldset[name=code] { display: contents }
