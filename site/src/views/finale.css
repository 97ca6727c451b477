.finale { pointer-events: none }
.veil { fill: var(--terrace); stroke: var(--terrace); stroke-width: 29; stroke-linejoin: round; opacity: 0.65 }
.net { stroke: #cfe4ff77; stroke-width: 1.5; filter: drop-shadow(0 0 4px var(--frost)) }

@media (prefers-reduced-motion: no-preference) {
  .finale { animation: appear 0.8s 0.7s backwards }
  .wheel { animation: unfurl 4s 0.7s cubic-bezier(0.1, 0.9, 0.2, 1) backwards }
  .net { animation: fall 0.8s 0.7s ease-out backwards }
}

@keyframes appear { from { opacity: 0 } }
@keyframes unfurl { from { scale: 0.2; rotate: -150deg } }
@keyframes fall { from { scale: 1.25 } }
