.fault { fill: #e8402fb0 }
.refusal { color: var(--peach); font-weight: 600 }

.tools { display: grid; grid-template-columns: repeat(6, minmax(0, 1fr)); gap: 0.3rem }
.wide { grid-column: span 2 }

.tools button {
  display: flex;
  gap: 0.35rem;
  align-items: center;
  justify-content: center;
  min-height: 2.2rem;
  border-radius: 1.1rem;
  font-weight: 600;
}

.tools .plain { border: 1px solid var(--rule) }
.tools [aria-pressed="true"] { color: var(--night); background: var(--gold) }

@media (hover: hover) {
  .tools .plain:hover { border-color: var(--gold) }
}

.counts {
  display: grid;
  grid-template-columns: 1fr;
  gap: 0.3rem;
  margin: 0;
  padding-block: 0.8rem;
  border-block: 1px solid var(--rule);
}

.counts > div { display: flex; align-items: baseline; justify-content: space-between }
dt { color: var(--faint); font-weight: 400 }
dd { margin: 0; font-weight: 600; font-variant-numeric: tabular-nums }

.ways-out button { flex: 1 }
