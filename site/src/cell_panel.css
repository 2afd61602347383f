.panel {
  flex: none; width: 24rem; box-sizing: border-box; padding: 1rem; --gap: .75rem;
  height: var(--under-tabs); overflow-y: auto; align-content: start;
  background: var(--card); border: 1px solid var(--border); border-radius: var(--radius);
}
.panel > * { flex: none }
.panel > header { display: flex; align-items: start; gap: .5rem }
.panel > header a { flex: none }
.panel > small + small { margin-block-start: -.5rem }
.panel > footer { position: sticky; bottom: -1rem; margin: auto -1rem -1rem; padding: .6rem 1rem; background: var(--card); border-block-start: 1px solid var(--border) }
.panel > footer:not(:has(:global(a))) { display: none }
h2 { flex: 1; margin: 0; font-size: 1.15rem }
h2 small { color: var(--muted-foreground); font-size: 1em; font-weight: 400 }

@media screen and (max-width: 60rem) {
  .panel { position: fixed; inset: 0; z-index: 50; width: auto; height: auto; border: 0; border-radius: 0 }
}

@media print {
  .panel { width: auto; height: auto; overflow: visible; margin-block-start: 1rem }
  .panel > footer, .panel > header a { display: none }
}
