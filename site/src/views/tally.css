.tally { gap: 0.55rem }
.tally > div { display: grid; grid-template-columns: 1fr auto; gap: 0.1rem }
.gauge { grid-column: span 2 }
svg { display: block; width: 100%; max-width: 24rem; overflow: visible }

.peach { opacity: 0.2; transition: opacity 0.5s }
.ripe { opacity: 1 }
.hair { color: var(--gold); transition: color 0.5s }
.lost { color: #4a5a8a }
.limit { stroke: var(--faint); stroke-dasharray: 2 3 }

.ash { stroke: #4a5a8a; stroke-width: 3; stroke-dasharray: 3 12 }
.stick { stroke: #c9744f; stroke-width: 5; stroke-dasharray: 14 1 }
.holder { fill: #b98f42 }
.ember { fill: #ffd08a; filter: drop-shadow(0 0 4px #ff5a2a) }
.smoke { fill: none; stroke: #aab7d877; stroke-width: 1.5; stroke-linecap: round }
