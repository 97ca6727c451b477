polygon { stroke-linejoin: round }

.rim { stroke: #b98f42; stroke-width: 34 }
.terrace { fill: var(--terrace); stroke: var(--terrace); stroke-width: 29 }

.tile { color: #263b74 }
.ring-3 { color: var(--tile) }
.ring-2 { color: #334e8f }
.ring-1, .ring-0 { color: var(--garden) }
.tile polygon { fill: currentColor; stroke: currentColor; stroke-width: 3 }

.star, .moon { fill: #fdeec4 }
.moon { filter: drop-shadow(0 0 14px #fdeec488) }
.clouds { color: #7f9ad8 }
