// The board's picture, layer by layer.
import ../game
import ../game/picking
import ./cells { Cells }
import ./finale { Finale }
import ./names { Names }
import ./omens { Omens }
import ./pieces { Pieces }
import ./scenery { Scenery }

pub view Stage() {
  <Terrace>
    <Omens/>
    // A new key for each move starts its animations afresh.
    <Pieces
      key={game.current.turns.size}
      pieces={game.now.board.pieces}
      just_played={game.just_played}
      offered={picking.offered}
    />
    <Names pieces={game.now.board.pieces}/>
    <Cells/>
    <Finale position={game.now}/>
  </Terrace>
}

// The empty board, with these layers over it.
pub view Terrace(children: view()) {
  <div class="stage">
    <svg viewBox="-352 -308 704 616" role="group" aria-label="The board"><Scenery/>children()</svg>
  </div>
}
