.workbench { display: flex; align-items: start; gap: 1.25rem }
.workbench > .stack { flex: 1; min-width: 0; --gap: .75rem; grid-template-columns: minmax(0, 1fr); container-type: inline-size }

.toolbar { justify-content: space-between; min-height: 1.75rem }
.legend { display: flex; flex-wrap: wrap; gap: .25rem 1.25rem; margin: 0; padding: 0; list-style: none }
.legend li { display: flex; align-items: center; gap: .4rem }
.legend i { width: 1rem; height: 1rem; border-radius: 3px; border: 1px solid var(--edge) }
.legend .objection :global(svg) { width: 1rem; height: 1rem; color: var(--objected-ink) }

.review-grid { margin: 0; padding: 0; max-height: calc(var(--under-tabs) - 2.5rem); border: 1px solid var(--border); border-radius: var(--radius); scroll-padding: 3.5rem 0 0 max(9rem, 36cqw) }
.review-grid :global(table) { height: 1px; width: 100% }
.review-grid :global(:is(th, td)) { white-space: normal; border-inline-end: 1px solid var(--border) }
.review-grid :global(th) { padding: .5rem; color: var(--foreground); font-weight: 600; line-height: 1.25 }
.review-grid :global(td) { height: 100%; padding: 0 }
.event-name { display: flex; align-items: center; justify-content: space-between; gap: .4rem }
.event-name :global(svg) { flex: none }
.state-name { display: block; min-width: 7.5rem; padding: .4rem .5rem; font-weight: 600; line-height: 1.25 }
.state-name small { display: block; font-weight: 400 }

/* The names stay in place, so however long they are, they have to leave room for a whole cell. */
.review-grid { overflow-wrap: break-word }
.state-name { max-width: 35cqw }
.event-name .name, .square :global(.outcome) { max-width: 48cqw }
@media screen {
  .event-name .name { max-height: calc(var(--under-tabs) / 3); margin-block: -.15em; padding-block: .15em; overflow-y: auto }
}

.square {
  position: relative; display: grid; align-content: center; box-sizing: border-box; height: 100%; min-height: 3.3rem; min-width: 7rem;
  padding: .35rem .5rem; color: var(--foreground); font-size: .9em; text-decoration: none; outline-offset: -3px;
  print-color-adjust: exact;
}
.square small { color: var(--edge) }
.square .pending { color: var(--proposed-ink); font-weight: 600 }
.square .objection { display: flex; align-items: center; gap: .35em; color: var(--objected-ink); font-weight: 600 }
.square .objection :global(svg) { width: 1em; height: 1em }
.square.is-blank { justify-content: center; justify-items: center; color: var(--muted-foreground) }
.square:hover { box-shadow: inset 0 0 0 1px var(--edge) }
.square[aria-current] { box-shadow: inset 0 0 0 3px var(--primary) }

@media print {
  .workbench { display: block }
  .review-grid { max-height: none }
  .event-name :global(svg) { display: none }
}
