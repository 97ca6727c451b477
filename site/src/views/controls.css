/* The button that an ending brings erases what was played, so it mustn't appear under a tap that
   was meant for anything else. The end of this row is kept for it. */
.row { flex-wrap: nowrap }
button { flex: none; padding-inline: 0.5rem }
.primary { flex: initial; margin-inline-start: auto; padding-block: 0; line-height: 1.1; white-space: normal }

@media (max-width: 23rem) {
  button :global(svg) { display: none }
}
