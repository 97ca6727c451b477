.trials { display: grid }

.trials button {
  display: flex;
  gap: 0.7rem;
  align-items: center;
  padding: 0.45rem;
  border-radius: 0.6rem;
}

.trials button:hover { background: var(--accent) }

.numeral {
  width: 1.8rem;
  border-radius: 50%;
  color: var(--night);
  font-weight: 700;
  line-height: 1.8rem;
  text-align: center;
}

.monkey { background: var(--gold) }
.heaven { background: var(--frost) }
.title { flex: 1; text-align: start }
.passed { display: flex; gap: 0.2rem; align-items: center; color: var(--jade) }

.lesson { order: -3 }
.lesson p { margin: 0 0 0.2rem }
