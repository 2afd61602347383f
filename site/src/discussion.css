h3 { margin: .25rem 0 0; padding-block-start: .75rem; font-size: 1em; border-block-start: 1px solid var(--border) }
ol { display: grid; gap: .6rem; margin: 0; padding: 0; list-style: none }
li { margin: 0; padding-inline-start: .6rem; border-inline-start: 2px solid var(--border) }
li.is-comment { border-color: var(--primary) }
p { margin: 0; font-size: .93em; white-space: pre-line }
form { gap: .5rem }
textarea { width: 100%; min-height: 2.5rem }
