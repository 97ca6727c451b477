// The board's picture, layer by layer.
import ../game
import ./cells { Cells }
import ./omens { Omens }
import ./pieces { Pieces }
import ./scenery { Scenery }

pub view Stage() {
  <div class="stage">
    <svg viewBox="-352 -308 704 616" role="group" aria-label="The board">
      <Scenery/>
      <Omens/>
      <Pieces board={game.now.board}/>
      <Cells/>
    </svg>
  </div>
}
