polygon, path { stroke-linecap: round; stroke-linejoin: round }

.trail { fill: #ffffff24 }
.halo { fill: #f6c45366; stroke: var(--gold); stroke-width: 2; filter: drop-shadow(0 0 8px var(--gold)) }
.hint { fill: #ffffff88; stroke: white; stroke-width: 4; animation: throb 0.6s infinite alternate }
.peril { fill: var(--peril); animation: throb 1s infinite alternate }
.noose path { stroke: var(--alarm); stroke-width: 4.5 }

.thread { stroke: var(--gold); stroke-width: 3; stroke-dasharray: 1 8 }
.decisive { stroke: #fff3c4; stroke-width: 7; stroke-dasharray: none; animation: throb 0.7s infinite alternate }

@keyframes throb { to { opacity: 0.5 } }
