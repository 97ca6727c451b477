.odds { display: grid; gap: 0.7rem }
.caption { display: flex; justify-content: space-between; margin-bottom: 0.3rem; color: var(--faint) }
strong { color: var(--paper); font-weight: 600; font-variant-numeric: tabular-nums }
input { display: block; width: 100% }

.openers { display: grid; grid-template-columns: repeat(3, 1fr); gap: 0.5rem }
button { justify-content: center; padding: 0.4rem; line-height: 1.25 }
