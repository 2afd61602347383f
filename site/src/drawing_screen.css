dl { display: block; margin: 0 }
dl > div { display: grid; grid-template-columns: 2fr 3fr; gap: .75rem; padding-block: .5rem; border-block-start: 1px solid var(--border) }
dd { display: grid; margin: 0 }
