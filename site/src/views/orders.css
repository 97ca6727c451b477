/* The height is held, so that nothing below jumps as the turns go by. The prompt, the strengths and
   the merges each keep their rows, so that a merge can't appear under a tap for a strength. */
.orders { display: grid; grid-template-rows: auto 4.7rem; gap: 0.5rem; align-content: start; min-height: 8rem }
p { min-height: 1lh; margin: 0; color: var(--faint) }

@media (pointer: coarse), (max-width: 24rem) {
  p { min-height: 2lh }
}

.portions { display: grid; grid-template-columns: repeat(7, 1fr); gap: var(--pill-gap); align-self: start }
.most { grid-column: span 2 }
.portions button { text-align: center }

/* Unlike a tool, a strength keeps this border after a tap on a touch screen. */
.portions .pill:hover { border-color: var(--gold) }

.unions { display: flex; grid-row: 3; flex-wrap: wrap; gap: 0.3rem }
.unions button:has(.caution) { box-shadow: inset 0 0 0 2px var(--alarm) }
.caution { display: flex; color: var(--alarm) }
