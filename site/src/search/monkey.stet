// The Monkey King has too many moves to try them all, so he uses a Monte Carlo tree search, which
// spends its time on the lines that look best. Random playouts say little in a duel where one move
// can end it, so a new leaf is judged, and each node remembers its best line beside its average.
import random { Rng }
import ../rules/choices
import ../rules/moves { Move }
import ../rules/position { Position, Side, has_a_move_until_it_ends }
import ../rules/threats
import ./judge

// How strongly the search is drawn to moves that it has seldom tried.
const curiosity = 0.03

// `hope` runs from 0, for a sure loss, to 1, for a sure win.
pub data Verdict { move: Move, choices: Int, daydreams: Int, hope: F64 }

// `hope` assumes that both sides choose their best branches, and `total` adds up every visit's.
type Node { hope: F64, visits: Size = 0, total: F64 = 0.0, branches: List<Branch> = [] }
type Branch { move: Move, node: Node }

// Every line in this tree can be played, and each leaf that isn't settled has a move to grow by.
spec fn Node.grows_from(self, position: Position) -> Bool {
  decreases position.most_moves_left()

  if @branches.is_empty() {
    return @is_settled() or any move: Move { position.allows(move) }
  }

  every branch in @branches {
    position.after(branch.move) is some(next) and branch.node.grows_from(next)
  }
}

// A daydream is one walk down the tree, which grows it at one leaf.
pub fn choose(position: Position, daydreams: Int, seed: Int) -> Verdict? {
  proved require daydreams >= 1
  claim if result is some(verdict) { position.allows(verdict.move) }
  claim if result is none {
    every move: Move { not position.allows(move) }
  }

  claim if any move: Move { threats.takes_peaches(position, move) } {
    result is some(verdict) and threats.takes_peaches(position, verdict.move)
  }

  count = choices.all(position).size
  if count == 0 { return none }
  if threats.winning_move(position) is some(move) {
    return Verdict { move, choices: count, daydreams: 1, hope: 1.0 }
  }

  var rng = random.new(seed), root = Node { hope: 0.5 }
  while root.visits < daydreams and not root.is_settled() {
    invariant root.grows_from(position)
    invariant not root.branches.is_empty() or (root.visits == 0 and not root.is_settled())

    _ = root.visit(position, edit rng)
  }

  // The judge breaks ties, so that he plays on with dignity when every move loses.
  best = try root.branches.max_by(
    branch => (branch.node.rank(), judge.score(position.following(branch.move).board))
  )
  Verdict { move: best.move, choices: count, daydreams: root.visits, hope: best.node.hope }
}

fn Node.is_settled(self) -> Bool { @hope == 0.0 or @hope == 1.0 }

// A sure win comes first and a sure loss last. Otherwise the most visited move is the best known.
fn Node.rank(self) -> (Bool, Bool, Int) { (@hope == 1.0, @hope > 0.0, @visits) }

fn Node.visit(edit self, position: Position, edit rng: Rng) -> F64 {
  proved require @grows_from(position)
  decreases position.most_moves_left()
  claim @grows_from(position) and @visits == old @visits + 1
  claim @branches.is_empty() == (old @branches.is_empty() and old @is_settled())

  if @branches.is_empty() {
    if not @is_settled() { @sprout(position, edit rng) }
    return @record(@hope)
  }

  edit branch = @branches[@most_tempting(position.turn)]
  found = branch.node.visit(position.following(branch.move), edit rng)
  @reconsider(position.turn)
  @record(found)
}

fn Node.record(edit self, found: F64) -> F64 {
  @visits += 1
  @total += found
  found
}

fn Node.sprout(edit self, position: Position, edit rng: Rng) {
  proved require @branches.is_empty() and any move: Move { position.allows(move) }
  claim not @branches.is_empty() and @grows_from(position) and @visits == old @visits

  for move in choices.all(position) {
    @branches.push(Branch { move, node: Node { hope: guess(position.following(move), edit rng) } })
  }

  @reconsider(position.turn)
}

fn Node.reconsider(edit self, turn: Side) {
  proved require not @branches.is_empty()
  claim never panics

  var best = @branches[0].node.hope
  for branch in @branches {
    best = if turn == :monkey { max(best, branch.node.hope) } else { min(best, branch.node.hope) }
  }

  @hope = best
}

fn Node.most_tempting(self, turn: Side) -> Int {
  log_visits = F64(@visits + 1).ln()
  var best = 0, highest = -1.0
  for i, branch in @branches {
    promise = if turn == :monkey { branch.node.worth() } else { 1.0 - branch.node.worth() }
    appeal = promise + curiosity * (log_visits / F64(branch.node.visits + 1)).sqrt()
    if appeal > highest {
      highest = appeal
      best = i
    }
  }

  best
}

fn Node.worth(self) -> F64 {
  if @visits == 0 or @is_settled() { @hope } else { 0.6 * @hope + 0.4 * @total / F64(@visits) }
}

// A little noise keeps him from playing the same duel every time.
fn guess(position: Position, edit rng: Rng) -> F64 {
  proved require position.is_playable()
  claim Node { hope: result }.grows_from(position)

  if position.ending() is some(ending) {
    return if ending.winner() == :monkey { 1.0 } else { 0.0 }
  }

  proof has_a_move_until_it_ends(position)
  if position.turn == :monkey and threats.winning_move(position) is not none { return 1.0 }
  score = F64(judge.score(position.board) + rng.below(12))
  0.5 + 0.48 * score / (300.0 + score.abs())
}
