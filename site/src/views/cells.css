.cell { outline: none }
.cell > polygon { fill: transparent; stroke-width: 3; stroke-linejoin: round }
.cell:focus-visible > polygon { stroke: white }
.usable, .tag { cursor: pointer }

@media (hover: hover) {
  .usable:hover > polygon { stroke: #ffffffaa }
  .tag:hover { color: white }
}

.marker, .tag { color: var(--gold) }
.exposed, .doomed, .fatal { color: var(--alarm) }
.winning, .capturing { color: var(--jade) }

.marker { pointer-events: none }
.marker circle { fill: currentColor; stroke: var(--night); stroke-width: 2 }
.marker path { fill: none; stroke: var(--night); stroke-width: 2.6; stroke-linecap: round }
.marker text { fill: var(--night); font-size: 19px }
.part > circle { fill: #0d1630dd; stroke: currentColor; stroke-dasharray: 6 4 }
.part text { fill: currentColor }

.tag rect { fill: currentColor; stroke: var(--night); stroke-width: 1 }
.tag text { fill: var(--night); font-size: 11.5px }

/* A finger that means to pick a double could hit its tag, so it gets the buttons instead. */
@media (pointer: coarse) {
  .tag:not(.winning) { display: none }
}

text { font-weight: 700; text-anchor: middle }
