// The lemmas behind the claims about saving a duel and redoing it.
part of duel

pub proof fn same_moves_tell_the_same_story(one: Duel, other: Duel, listed: [Move], count: Int) {
  require one.replays(listed) and other.replays(listed)
  require one.position_after(0) == other.position_after(0)
  require 0 <= count <= min(one.turns.size, other.turns.size)
  claim one.position_after(count) == other.position_after(count)
  claim every i in 0..count { one.turns[i] == other.turns[i] }

  if count > 0 {
    same_moves_tell_the_same_story(one, other, listed, count - 1)
  }
}

pub proof fn same_moves_are_redone_alike(one: Duel, other: Duel, count: Int) {
  require one.position == other.position
  require 0 <= count <= min(one.undone.size, other.undone.size)
  require every i in 0..count { one.undone[i].move == other.undone[i].move }
  claim every i in 0..count { one.undone[i] == other.undone[i] }

  if count > 0 { same_moves_are_redone_alike(one, other, count - 1) }
}

// No two duels are undone to the same one, so Redo can only give back the one that Undo found.
pub proof fn undo_loses_nothing(earlier: Duel, one: Duel, other: Duel, seat: Seat) {
  require earlier.undoes(one, seat) and one.waits_for(seat)
  require earlier.undoes(other, seat) and other.waits_for(seat)
  claim one == other

  prove one.turns == other.turns
  prove one.undone == other.undone

  spec last = one.turns[one.turns.size - 1]
  prove last.before.after(last.move) == one.position
}
