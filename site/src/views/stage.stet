// The board's picture, layer by layer.
import ../game
import ./cells { Cells }
import ./pieces { Pieces }
import ./scenery { Scenery }

pub view Stage() {
  <div class="stage">
    <svg viewBox="-352 -308 704 616" role="group" aria-label="The board">
      <Scenery/>
      <Pieces board={game.now.board}/>
      <Cells/>
    </svg>
  </div>
}
