/* The sizes and places that keep the page still under a finger. taps.stet tells the whole rule.
   These are other files' elements, so each selector is global. */

/* The browser mustn't shift the page to follow text that has moved, or to fit a scrollbar. */
:global(html) { overflow-anchor: none; overflow-y: scroll }

/* The page fills the window, and is held open as far as taps.held_height. */
:global(.page) { min-height: max(100dvh, var(--held)) }

/* The board and the buttons are below the banner, so its words never change its height. That's
   enough for the heading and three lines, with the padding and the border. More would scroll. */
:global(.banner) { height: 6.4em }
:global(.banner .words) { max-height: 100%; overflow-y: auto }

/* The button that an ending brings erases what was played, so it mustn't appear under a tap that
   was meant for anything else. The end of Undo's row is kept for it. */
:global(.controls) { flex-wrap: nowrap }
:global(.controls button) { flex: none; padding-inline: 0.5rem }

:global(.controls .primary) {
  flex: initial;
  margin-inline-start: auto;
  padding-block: 0;
  line-height: 1.1;
  white-space: normal;
}

/* A small phone is 360 pixels wide or less, and this is just above that. Its banner may need one more
   line, and Undo's row only has room for the ending's button if the others lose their icons. */
@media (max-width: 23rem) {
  :global(.banner) { height: 7.75em }
  :global(.controls svg) { display: none }
}

/* The prompt, the strengths and the merges each keep their rows, so that a merge can't appear under
   a tap for a strength. The strengths take up to two lines of round buttons. The least height keeps
   what's below from jumping as the turns go by. */
:global(.orders) {
  grid-template-rows: auto calc(2 * var(--pill-height) + var(--pill-gap));
  min-height: 8rem;
}

:global(.orders p) { min-height: 1lh }
:global(.orders .unions) { grid-row: 3 }

/* The longest prompt can take two lines in a touch screen's larger type. With a mouse it wraps at
   about 360 pixels, and 24rem leaves some room for a wider font. */
@media (pointer: coarse), (max-width: 24rem) {
  :global(.orders p) { min-height: 2lh }
}
