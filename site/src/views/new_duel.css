.new-duel { width: min(56rem, 100vw - 1.5rem); max-width: none }
.halves { display: grid; grid-template-columns: 1fr 1fr; gap: 1rem 1.6rem }
.halves > div { display: grid; grid-template-rows: 1fr auto; gap: 0.8rem }

@media (max-width: 48rem) {
  .halves { grid-template-columns: 1fr }
}

form { --apart: 1.25rem; display: flex; flex-direction: column; gap: var(--apart) }
.choices { display: contents }

/* The sign sticks to the lower edge of whatever scrolls. Its own place is at the very end, under a
   lid, so it only shows while there's more below. */
.more, .lid { flex: none; order: 1; height: 1.6rem }

.lid {
  position: relative;
  margin-top: calc(-1.6rem - var(--apart));
  background: var(--panel);
  box-shadow: 0 -1px var(--panel);
}

.more {
  position: sticky;
  bottom: -1.5rem;
  display: flex;
  gap: 0.3rem;
  align-items: center;
  justify-content: center;
  border-radius: 0.4rem;
  color: var(--gold);
  background: var(--accent);
  font-weight: 600;
}

/* A control that takes the focus comes out from under the sign. */
.new-duel, .choices { scroll-padding-bottom: 2rem }

/* If the choices don't all fit, they scroll, and the warning and the buttons stay in sight. */
@media (min-height: 32rem) {
  .new-duel[open] { display: flex; flex-direction: column }
  form { min-height: 0 }
  .choices { --apart: 0rem; display: block; margin: -0.3rem -0.3rem -0.8rem; overflow-y: auto }
  .halves { padding: 0.3rem }
  .more { bottom: 0 }
}

.options { display: grid; grid-template-columns: 1fr 1fr; gap: 0.5rem }
.levels, .formations { grid-template-columns: repeat(3, minmax(0, 1fr)) }

.options button {
  display: grid;
  align-content: start;
  justify-content: stretch;
  justify-items: center;
  gap: 0.15rem;
  padding: 0.6rem 0.4rem;
}

.formations button { padding-inline: 0.2rem; font-size: clamp(0.75rem, 3.4vw, 1em); line-height: 1.25 }

.seats button { align-content: center; padding-inline: 0 }
.faces { display: flex }
small { color: var(--faint); font-weight: 400 }
p { margin: 0; color: var(--peach) }
