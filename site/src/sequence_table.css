.row { --gap: .5rem; flex-wrap: nowrap }
@media (max-width: 48rem) { .row { flex-wrap: wrap } }
progress { width: 6rem }
