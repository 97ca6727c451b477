.odds { display: grid; gap: 0.7rem }
.caption { display: flex; justify-content: space-between; margin-bottom: 0.3rem; color: var(--faint) }
strong { color: var(--paper); font-weight: 600; font-variant-numeric: tabular-nums }
input { display: block; width: 100% }

.openers { display: grid; grid-template-columns: repeat(3, 1fr); gap: 0.5rem }

button {
  justify-content: center;
  padding: 0.4rem;
  border: 1px solid var(--rule);
  border-radius: 0.7rem;
  font-weight: 600;
  line-height: 1.25;
  text-align: center;
  white-space: normal;
}

button[aria-pressed="true"] { border-color: var(--gold); background: #f6c45322 }
