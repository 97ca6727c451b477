// The move that a person is putting together: which piece, and how much of it to send.
import ../game
import ../play/offers
import ../rules/hex { Cell }
import ../rules/moves { Move }
import ./hint

var clicked: Cell? = none

// How much to split off. If it's none, a move sends the most that can get there.
pub var portion: Int? = none

// The move that a hint has put together, until the person chooses anything else.
pub var hinted: Move? = none

pub live movable = movable_pieces()

// A lone body needs no click to be picked.
pub live picked = if @movable.size == 1 { @movable.first() } else { @clicked }

pub live offered = if @picked is some(cell) {
  offers.for_piece(game.now, cell, @portion)
} else {
  []
}

fn movable_pieces() -> List<Cell> {
  if not game.is_persons_turn { return [] }
  if game.now.turn == :monkey { game.now.board.bodies() } else { game.now.board.guards() }
}

// Clicking another double picks it. Merging has its own buttons, so it can't happen by a slip.
pub fn click(cell: Cell) {
  if @movable.has(cell) {
    if @clicked == cell { put_down() } else { choose(cell, none) }
  } else if @offered.first_where(offer => offer.move.to == cell)?.move is some(move) {
    game.play(move)
  } else {
    put_down()
  }
}

// If no piece is up, this chooses nothing, and a hint that's on its way still comes.
pub fn put_down() {
  if @picked is not none { clear() }
}

pub fn set_portion(amount: Int?) { choose(@clicked, amount) }
pub fn clear() { choose(none, none) }

// Every choice but a hint's is made here.
fn choose(cell: Cell?, amount: Int?) {
  hint.drop()
  @clicked = cell
  @portion = amount
  @hinted = none
}

pub fn follow_hint(move: Move) {
  @clicked = move.from
  @portion = if move.kind is :split(part) { part } else { none }
  @hinted = move
}
