.outcome { position: relative; display: inline-flex; align-items: start; gap: .35em; line-height: 1.3 }
.outcome > span { min-width: 0 }
.outcome.is-move { font-weight: 600 }
.outcome :global(svg) { flex: none; width: 1em; height: 1.3em }
p { margin: 0; white-space: pre-line }
