.row { --gap: .5rem; flex-wrap: nowrap }
progress { width: 6rem }
