.findings { display: grid; grid-template-columns: 1fr 1fr; gap: 1.25rem }
.findings section { align-content: start; --gap: .5rem }
.findings ul:empty, .findings dl:empty { display: none }
.findings li { align-items: center }
.findings li small { white-space: normal }
.findings .button { flex: none }
#changed-walks, #unanswered { grid-column: 1 / -1 }

dl { display: block; margin: 0 }
dl > div { display: grid; grid-template-columns: 13rem 1fr; align-items: baseline; gap: .4rem 1rem; padding-block: .5rem; border-block-start: 1px solid var(--border) }
dt { color: var(--foreground); font-weight: 600 }
dd { display: flex; flex-wrap: wrap; gap: .4rem; margin: 0 }
.gap { padding: .2rem .6rem; color: var(--foreground); text-decoration: none; border: 1px solid var(--edge); border-radius: var(--radius) }
.gap.is-blank { background: none; border-style: dashed }
.gap:hover { border-color: var(--primary) }
.gap small { color: var(--edge) }

@media (max-width: 48rem) { .findings, dl > div { grid-template-columns: 1fr } }
