rect { fill: var(--night); stroke: var(--faint) }

/* The dark outline keeps a name clear on a cell that's lit, or where a plume crosses it. */
text {
  fill: #dbe3f7;
  stroke: var(--night);
  stroke-width: 3;
  stroke-linejoin: round;
  paint-order: stroke;
  font-size: 14px;
  text-anchor: middle;
}

rect + text { fill: var(--paper); font-weight: 700 }

/* A phone draws the board at just over half size, which makes this a little more than 9 pixels. */
@media (max-width: 56rem), (max-height: 36rem) {
  text { font-size: 17.5px }
}
