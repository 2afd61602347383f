.paper {
  border: 1px solid var(--border); border-radius: var(--radius);
  background: radial-gradient(var(--border) 1px, transparent 1px) 0 0 / 16px 16px, var(--card);
}
svg { display: block; max-width: 100%; height: auto; margin-inline: auto }

/* Long names shrink it on a phone, and there has to be room to zoom in. */
@media screen and (max-width: 48rem) { svg { min-height: 12rem } }

.arrow { color: var(--muted-foreground) }
.arrow polyline { fill: none; stroke: currentColor; stroke-width: 1.25; stroke-linejoin: round }
.arrow :is(path, circle) { fill: currentColor }
.arrow text { fill: var(--foreground); font-size: 13px }
.arrow.is-lit { color: var(--primary-text) }
.arrow.is-lit polyline { stroke-width: 2.75 }
.arrow text.is-lit { fill: var(--primary-text); font-weight: 600 }

.state { scroll-margin: 2rem; cursor: pointer; outline: none; text-anchor: middle }
.state rect { fill: var(--card); stroke: var(--foreground); stroke-width: 1.25 }
.state .name { fill: var(--foreground); font-size: 15px; font-weight: 600 }
.state .remark { fill: var(--muted-foreground); font-size: 12px }
.state.is-rest rect { fill: var(--agreed-fill); stroke: var(--agreed-ink) }
.state.is-unreachable rect { fill: var(--proposed-fill); stroke: var(--proposed-ink); stroke-dasharray: 6 4 }
.state.is-trap rect { fill: var(--objected-fill); stroke: var(--objected-ink) }
.state.is-trap .name + .remark { fill: var(--objected-ink); font-weight: 600 }
.state:is(:hover, :focus-visible) rect { stroke-width: 3 }
.state[aria-pressed=true] rect { stroke: var(--primary-text); stroke-width: 4 }
