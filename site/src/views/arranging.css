.fault { fill: var(--peril) }
.refusal { color: var(--peach); font-weight: 600 }

.tools { display: grid; grid-template-columns: repeat(6, minmax(0, 1fr)); gap: var(--pill-gap) }
.wide { grid-column: span 2 }
.tools button { display: flex; gap: 0.35rem; align-items: center; justify-content: center }

.counts { gap: 0.3rem }
.counts > div { display: flex; align-items: baseline; justify-content: space-between }

.ways-out button { flex: 1 }
