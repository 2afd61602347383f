.term { display: flex; flex: 1; align-items: center; gap: .5rem; min-width: 0 }
.term > div { display: grid; flex: 1; min-width: 0; overflow-wrap: anywhere }
.term b { font-weight: 500 }
