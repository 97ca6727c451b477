/* The height is held, so that nothing below jumps as the turns go by. The prompt, the strengths and
   the merges each keep their rows, so that a merge can't appear under a tap for a strength. */
.orders { display: grid; grid-template-rows: auto 4.7rem; gap: 0.5rem; align-content: start; min-height: 8rem }
p { min-height: 1lh; margin: 0; color: var(--faint) }

@media (pointer: coarse), (max-width: 24rem) {
  p { min-height: 2lh }
}

.portions { display: grid; grid-template-columns: repeat(7, 1fr); gap: 0.3rem; align-self: start }
.most { grid-column: span 2 }

.portions button {
  min-height: 2.2rem;
  border: 1px solid var(--rule);
  border-radius: 1.1rem;
  font-weight: 600;
  text-align: center;
}

.portions button:hover { border-color: var(--gold) }
.portions [aria-pressed="true"] { color: var(--night); background: var(--gold) }

.unions { display: flex; grid-row: 3; flex-wrap: wrap; gap: 0.3rem }
.unions button:has(.caution) { box-shadow: inset 0 0 0 2px var(--alarm) }
.caution { display: flex; color: var(--alarm) }
