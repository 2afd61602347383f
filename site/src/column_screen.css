.column-list { grid-template-columns: minmax(0, 1fr); max-width: 75rem }
h2 { margin: 0; font-size: 1.15rem }

/* On a phone, each part of a line has the card's whole width, so that a long note can be read. */
.column-list :global(td) { grid-column: 1 / -1; flex-basis: 100%; vertical-align: top }
@media print, (min-width: 48rem) {
  .column-list :global(td) { min-width: 6rem; padding-block: .6rem }
  .column-list :global(th:nth-child(2)) { width: 45% }
}

.words { display: grid; justify-items: start; gap: .2rem }
.words :global([role=alert]) { margin: 0; padding: .5rem; background: var(--proposed-fill); border-radius: var(--radius) }
.state { display: flex; align-items: start; gap: .75rem; font-weight: 600 }
.state input { flex: none; margin: .2em 0 0 }
.state small { font-weight: 400 }
.report { display: block }
.report ul { margin: .25rem 0 0 }
