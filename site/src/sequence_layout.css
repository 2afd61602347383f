.sequence { display: grid; grid-template-columns: minmax(0, 1fr); align-content: start; gap: 1rem; padding: 1.25rem var(--page-edge) }
.sequence > header { flex-wrap: nowrap; align-items: start }
.sequence > header hgroup { flex: 1 }

nav { display: flex; gap: .25rem; overflow-x: auto; border-block-end: 1px solid var(--border) }
nav a {
  display: flex; align-items: center; gap: .4rem; padding: .55rem .75rem; white-space: nowrap;
  color: var(--muted-foreground); font-weight: 500; text-decoration: none;
  border-block-end: 2px solid transparent; outline-offset: -2px;
}
nav a:hover { color: var(--foreground) }
nav a[aria-current] { color: var(--primary-text); border-color: var(--primary) }

@media (max-width: 48rem) {
  nav { flex-wrap: wrap; gap: 0 }
  nav a :global(svg) { display: none }
}
