.outline { --gap: 3rem; max-width: 72rem; align-items: start }
.outline section { --gap: .75rem }
form > div { flex: 1 }
form input { width: 100% }
