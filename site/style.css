@import "stet/look";

/* The blue of a technical drawing. The build works out the other colors from it. */
@palette { color: #1d5a9e; gray: cool }

:root { --radius: 6px }

.doorway { padding-block-start: 12vh }
.doorway > hgroup { text-align: center }
.doorway > hgroup svg { width: 2.5rem; height: 2.5rem; color: var(--primary-text) }
.doorway > hgroup strong { display: block; font-size: 1.6rem }

.sign-in { width: 100%; max-width: 24rem; margin-inline: auto }
.signed-out { visibility: hidden }
.sign-in-again { width: 26rem; border: 0; background: none; box-shadow: none }
.sign-in-again[open] { display: grid; gap: 1rem }
.sign-in-again > .row { order: -1 }
.sign-in-again::backdrop { background: var(--background) }
fieldset[name=code] { display: contents }
