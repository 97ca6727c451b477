/* Its height is fixed in taps.css, and allows for this padding and these lines. */
.banner {
  display: flex;
  gap: 0.7rem;
  align-items: center;
  padding: 0.2rem 0.8rem;
  border: 1px solid;
  border-radius: 0.9rem;
  background: var(--panel);
}

.monkey { color: var(--gold) }
.heaven { color: var(--frost) }
h2 { margin: 0; color: inherit; font-size: 1.2rem }
p { margin: 0; color: var(--paper); line-height: 1.3 }
