/* Its words never change its height, since the board and the buttons are below it. */
.banner {
  display: flex;
  gap: 0.7rem;
  align-items: center;
  height: 6.4em;
  padding: 0.2rem 0.8rem;
  border: 1px solid;
  border-radius: 0.9rem;
  background: var(--panel);
}

.words { max-height: 100%; overflow-y: auto }

@media (max-width: 23rem) {
  .banner { height: 7.75em }
}

.monkey { color: var(--gold) }
.heaven { color: var(--frost) }
h2 { margin: 0; color: inherit; font-size: 1.2rem }
p { margin: 0; color: var(--paper); line-height: 1.3 }
