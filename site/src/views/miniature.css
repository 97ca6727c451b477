svg { width: 100%; max-width: 7rem; height: auto; overflow: visible }
polygon { fill: var(--tile) }
.garden { fill: var(--garden) }
.post { fill: var(--frost) }
.double { fill: var(--gold) }
text { fill: var(--night); font-size: 66px; font-weight: 700; text-anchor: middle }
