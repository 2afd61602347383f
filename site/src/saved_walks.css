form > div { flex: 1 }
form input { width: 100% }
.walks li { align-items: center }
.walks small { white-space: normal }
.walks .changed { color: var(--objected-ink) }
