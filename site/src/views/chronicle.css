ol { margin: 0; padding-left: 1.2rem; list-style: disc }
li, p { margin: 0; color: var(--faint) }
.room, p { line-height: 1.375rem }
li:first-child { color: var(--paper) }
.monkey::marker { color: var(--gold) }
.heaven::marker { color: var(--frost) }

/* Beside the board, the list takes as many whole lines as the rest of the sidebar leaves room for. */
@media not (max-width: 56rem) {
  .chronicle { display: flex; flex: 1; flex-direction: column }
  .room { position: relative; flex: 1 }
  .room:has(li) { min-height: 3lh }
  ol { position: absolute; width: 100%; max-height: round(down, 100%, 1lh); overflow-y: auto }
}
