.options { display: grid; grid-template-columns: 1fr 1fr; gap: 0.5rem }
.levels { grid-template-columns: repeat(3, 1fr) }

.options button {
  display: grid;
  align-content: start;
  justify-content: stretch;
  justify-items: center;
  gap: 0.15rem;
  padding: 0.6rem 0.4rem;
  border: 1px solid var(--rule);
  border-radius: 0.7rem;
  font-weight: 600;
  text-align: center;
  white-space: normal;
}

.options button[aria-pressed="true"] { border-color: var(--gold); background: #f6c45322 }
.faces { display: flex }
small { color: var(--faint); font-weight: 400 }
p { margin: 0; color: var(--peach) }
