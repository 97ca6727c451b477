// Forced wins by brute force, for checking the searches and the trials. This calls neither search,
// so that a slip in one isn't repeated here.
import ./choices
import ./position { Position, Side }
import ./threats

// Whether `side` wins against every defense, before the incense is out.
pub fn can_force_a_win(position: Position, side: Side) -> Bool {
  if position.ending() is some(ending) { return ending.winner() == side }
  if threats.winning_move(position) is not none { return side == :monkey }
  if position.turn == :monkey and position.incense == 1 { return side == :heaven }
  options = choices.all(position)
  if position.turn == side {
    options.any(move => can_force_a_win(position.following(move), side))
  } else {
    options.all(move => can_force_a_win(position.following(move), side))
  }
}
