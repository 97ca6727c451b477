import ./rules/position { opening }
import ./views/pieces { Pieces }
import ./views/scenery { Scenery }

view Page() {
  <main class="dark flow narrow">
    <h1>"A Handful of Monkey Hairs"</h1>
    <svg viewBox="-356 -310 712 620" role="group" aria-label="The board">
      <Scenery/>
      <Pieces board={opening.board}/>
    </svg>
  </main>
}
