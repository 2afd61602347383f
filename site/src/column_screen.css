.column-list { grid-template-columns: minmax(0, 1fr); max-width: 75rem; overflow-wrap: anywhere }
h2 { margin: 0; font-size: 1.15rem }
.words { display: grid; justify-items: start; gap: .2rem }
.words p { margin: 0; white-space: pre-line }
