.term { display: flex; flex: 1; align-items: center; gap: .5rem; min-width: 0 }
.term > div { display: grid; flex: 1; min-width: 0 }
.term b { font-weight: 500 }
.locked { max-width: 16rem; margin: 0; padding: .4rem .6rem; font-size: .9em }
