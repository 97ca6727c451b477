// The guards and the Monkey King's bodies. Each is drawn where it now stands, and a style sheet
// plays the last move by sliding it in from where it was.
import ../play/duel { Travel, Turn }
import ../play/offers { Offer }
import ../rules/board { Piece, strength_of }
import ../rules/hex { Cell }
import ./figures { Body, Guard, Hair }
import ./geometry { beside, place, x, y }

pub view Pieces(pieces: [Piece], just_played: Turn?, offered: [Offer]) {
  live travels = just_played?.travels() else []
  live is_union = just_played?.move.kind is some(:merge | :gather)
  live arrivals = if @is_union { [] } else { @travels }

  <g aria-hidden="true">
    for cell in hex.cells.filter(it => pieces[it] is :guard) {
      <g class="guard" transform={place(cell)}>
        <Arriving cell={cell} travels={@arrivals}>
          <g transform="translate(0 -5)"><Guard/></g>
        </Arriving>
      </g>
    }
    if just_played is some(turn) and @is_union {
      for travel in @travels key travel.from {
        <Absorbed travel={travel} strength={turn.before.board.strength(travel.from)}/>
      }
    }
    // The lower ones are drawn first, so that no plume crosses the strength of the body above.
    for cell in reverse hex.cells.filter(it => pieces[it] is :body(_)) {
      tag = offered.first_where(offer => offer.is_union() and offer.move.to == cell)
      <g
        class="body"
        class.tagged={tag is not none}
        class.tagged-to-win={tag?.outlook == :winning}
        transform={place(cell)}
      >
        <Arriving cell={cell} travels={@arrivals}>
          <Body strength={strength_of(pieces[cell])} aside={beside}/>
        </Arriving>
      </g>
    }
    for (cell, strength) in just_played?.captives() else [] key cell {
      <g class="captive" transform={place(cell)}>
        <Arriving cell={cell} travels={@arrivals}><Unraveling strength={strength}/></Arriving>
      </g>
    }
  </g>
}

view Arriving(cell: Cell, travels: [Travel], children: view()) {
  live from = travels.first_where(travel => travel.to == cell)?.from else cell

  <g
    class.sliding={@from != cell}
    style.--from-x="{x(@from) - x(cell)}px"
    style.--from-y="{y(@from) - y(cell)}px"
  >
    <g class.tumbling={hex.distance(@from, cell) > 1}>children()</g>
  </g>
}

view Absorbed(travel: Travel, strength: Int) {
  <g class="absorbed" transform={place(travel.to)}>
    <circle class="ripple" r="30"/>
    <g class="vanishing">
      <Arriving cell={travel.to} travels={[travel]}><Body strength={strength}/></Arriving>
    </g>
  </g>
}

// A captured body comes apart into one hair for each unit of its strength.
view Unraveling(strength: Int) {
  <g class="vanishing"><Body strength={strength}/></g>
  for i in 0..strength {
    <g transform="rotate({360 * i / strength})"><g class="drifting"><Hair/></g></g>
  }
}
