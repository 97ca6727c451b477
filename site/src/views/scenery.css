polygon { stroke-linejoin: round }

.rim { stroke: #b98f42; stroke-width: 34 }
.terrace { fill: #101b3d; stroke: #101b3d; stroke-width: 29 }

.tile { color: #263b74 }
.ring-3 { color: #2c4481 }
.ring-2 { color: #334e8f }
.ring-1, .ring-0 { color: #23765f }
.tile polygon { fill: currentColor; stroke: currentColor; stroke-width: 3 }

.star, .moon { fill: #fdeec4 }
.moon { filter: drop-shadow(0 0 14px #fdeec488) }
.clouds { color: #7f9ad8 }
