// The top layer of the board: a button over each cell, and the moves on offer.
import ../game
import ../game/picking
import ../play/offers { Offer }
import ../play/words
import ../rules/hex { Cell }
import ../rules/position { opening }
import ./geometry

// The board is one stop for the Tab key, and the arrow keys move within it.
var cursor: Cell = opening.board.bodies()[0]

pub view Cells() {
  for cell in hex.cells { <CellButton cell={cell}/> }
  for offer in picking.offered key offer.move.to {
    if offer.is_union() { <UnionTag offer={offer}/> }
  }
}

view CellButton(cell: Cell) {
  live offer = picking.offered.first_where(it => it.move.to == cell and not it.is_union())
  live advice = @offer.map(it => words.advise(game.now.board, it))

  <Target
    cell={cell}
    is_usable={@offer is not none or picking.movable.has(cell)}
    aria-label={@advice else words.contents(game.now.board.pieces[cell], cell)}
    aria-pressed={picking.picked == cell}
    data-tip={@advice}
    on.choose={picking.click(cell)}
  >
    if @offer is some(offer) { <Marker offer={offer}/> }
  </Target>
}

// A cell that can be chosen by a click, Enter or Space.
pub view Target(cell: Cell, is_usable: Bool, on.choose, children: view(), ...g) {
  fn press(event: KeyEvent) {
    if event.key is "Enter" | " " { on.choose() } else if not steer(cell, event.key) { return }
    event.prevent_default()
  }

  <g
    id="cell-{cell}"
    class="cell"
    class.usable={is_usable}
    transform={geometry.place(cell)}
    role="button"
    tabindex={if @cursor == cell { 0 } else { -1 }}
    on.focus={@cursor = cell}
    on.click={on.choose()}
    on.keydown={press(event)}
    ...
  >
    <polygon points={geometry.hexagon}/>
    children()
  </g>
}

// Returns false unless it's an arrow key.
fn steer(cell: Cell, key: Str) -> Bool {
  // No cell is straight above another, so Up and Down lean left and right by turns.
  lean = hex.point(cell).r.floor_mod(2)
  match key {
    "ArrowRight" => focus(hex.neighbor(cell, 0))
    "ArrowLeft" => focus(hex.neighbor(cell, 3))
    "ArrowUp" => focus(hex.neighbor(cell, 4 + lean) else hex.neighbor(cell, 5 - lean))
    "ArrowDown" => focus(hex.neighbor(cell, 2 - lean) else hex.neighbor(cell, 1 + lean))
    else => return false
  }

  true
}

fn focus(target: Cell?) {
  if target is some(cell) { Window.focus("cell-{cell}") }
}

view Marker(offer: Offer) {
  direction = hex.direction_to(offer.move.from, offer.move.to) else panic("a move follows a line")

  <g
    class="marker {offer.outlook.name}"
    class.part={offer.move.kind is :split(_)}
    transform="translate(0 -8)"
  >
    if offer.move.kind is :push | :march {
      <circle r="15"/>
      <path d="M-7 0H7M1-6 7 0 1 6" transform="rotate({60 * direction})"/>
    } else {
      <circle r="17"/>
      <text y="7">"{offer.strength}"</text>
    }
    if offer.is_dangerous() {
      <g class="caution" transform="translate(17 -16)">
        <circle r="9"/>
        <path d={if offer.outlook == :exposed { "M0-4V0M0 4V4.1" } else { "M-3-3 3 3M3-3-3 3" }}/>
      </g>
    }
  </g>
}

// This is a shortcut for the pointer. The same move has a real button beside the board.
view UnionTag(offer: Offer) {
  <g
    class="tag {offer.outlook.name}"
    transform={geometry.place(offer.move.to)}
    role="presentation"
    on.click={game.play(offer.move)}
  >
    <rect x="-32" y="-33.5" width="64" height="14" rx="7"/>
    <text y="-22.7">
      "{if offer.move.kind is :gather { "Gather" } else { "Merge" }} {offer.strength}"
    </text>
  </g>
}
