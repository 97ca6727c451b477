.rulebook { width: min(56rem, 100vw - 1.5rem); max-width: none }
.rules { display: grid; grid-template-columns: repeat(auto-fit, minmax(15rem, 1fr)); gap: 0.8rem 1.6rem }
.rules p { margin: 0.2rem 0 0 }
h2 { outline: none }
p { max-width: none }
strong { color: var(--gold) }
svg { width: 100% }

polygon { fill: var(--tile); stroke-linejoin: round }
.garden { fill: var(--garden) }
.closed { fill: #e8402f88; stroke: var(--alarm); stroke-width: 4 }
circle { fill: var(--gold) }
path { stroke: var(--gold); stroke-width: 4; stroke-dasharray: 1 11; stroke-linecap: round }
