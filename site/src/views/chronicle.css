ol { max-height: 7.6rem; margin: 0; padding-left: 1.2rem; list-style: disc; overflow-y: auto }
li, p { margin: 0.1rem 0; color: var(--faint) }
li:first-child { color: var(--paper) }
.monkey::marker { color: var(--gold) }
.heaven::marker { color: var(--frost) }
