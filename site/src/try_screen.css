h2 { margin: 0; font-size: 1.5rem }
.way-back { min-height: 2lh; font-size: .93em }
.way-back.danger { color: var(--objected-ink); font-weight: 600 }

.events { display: grid; grid-template-columns: 1fr 1fr; gap: .5rem }
.events button { height: auto; min-height: 2.5rem; white-space: normal; border: 1px solid var(--input) }
.events button.is-blank { border-style: dashed }

.steps { margin: 0; padding: 0; list-style: none }
.steps li { display: grid; grid-template-columns: 1.5rem 1fr; margin: 0; padding-block: .45rem; border-block-start: 1px solid var(--border) }
.steps li > span { text-align: start }
.steps li > div { display: grid }
.steps li > div > span { display: flex; flex-wrap: wrap; align-items: center; gap: 0 .5rem }
