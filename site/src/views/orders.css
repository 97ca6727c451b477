/* taps.css fixes the heights of its rows. */
.orders { display: grid; gap: 0.5rem; align-content: start }
p { margin: 0; color: var(--faint) }

.portions { display: grid; grid-template-columns: repeat(7, 1fr); gap: var(--pill-gap); align-self: start }
.most { grid-column: span 2 }
.portions button { text-align: center }

/* Unlike a tool, a strength keeps this border after a tap on a touch screen. */
.portions .pill:hover { border-color: var(--gold) }

.unions { display: flex; flex-wrap: wrap; gap: 0.3rem }
.unions button:has(.caution) { box-shadow: inset 0 0 0 2px var(--alarm) }
.caution { display: flex; color: var(--alarm) }
