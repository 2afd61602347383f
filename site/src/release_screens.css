.remarks { display: grid; gap: .25rem; overflow-wrap: anywhere }
.remarks p { margin: 0; white-space: pre-line }
