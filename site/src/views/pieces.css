/* Whatever has left the board only shows while it's animated. */
.vanishing, .drifting, .ripple { opacity: 0 }
.drifting { color: var(--gold) }
.ripple { fill: none; stroke: var(--gold); stroke-width: 4 }

/* A body ducks under its tag. A touch screen only shows the tag that wins. */
.tagged-to-win :global(.head) { transform: translateY(-3px) scale(0.65) }

@media not (pointer: coarse) {
  .tagged :global(.head) { transform: translateY(-3px) scale(0.65) }
}

@media (prefers-reduced-motion: no-preference) {
  .sliding { animation: slide 0.45s ease-in-out }
  .tumbling { animation: tumble 0.45s linear }
  .vanishing { animation: vanish 0.25s 0.45s backwards }
  .ripple { animation: ripple 0.6s 0.4s ease-out }
  .drifting { animation: drift 1.6s 0.5s ease-out }
}

@keyframes slide { from { translate: var(--from-x) var(--from-y) } }
@keyframes tumble { 50% { scale: 1.35; rotate: 180deg } to { rotate: 360deg } }
@keyframes vanish { from { opacity: 1 } to { scale: 0.3 } }
@keyframes ripple { from { opacity: 1 } to { scale: 2.2 } }

@keyframes drift {
  from, 60% { opacity: 1 }
  to { translate: 0 -70px; rotate: 140deg }
}
