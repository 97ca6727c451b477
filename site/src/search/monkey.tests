import ../rules/choices { scattered }
import ../rules/forcing { can_force_a_win }
import ../rules/position { opening }
import ../rules/samples { move_of, ring_position }

test "he takes a win that's there" {
  position = ring_position("e4=3 e5=2 e6=3")
  expect choose(position, 1, 7)?.move == move_of(:gather, "e5", "e5")
}

test "he finds a win in two that Heaven can't stop" {
  position = ring_position("e4=3 e5=2 e8=7")
  verdict = choose(position, 200, each(1, 2, 3)) else panic("there are moves")
  expect verdict.hope == 1.0
  next = position.following(verdict.move)
  expect choices.all(next).all(march => threats.winning_move(next.following(march)) is not none)
}

test "he gets out of a trap that would cost him the duel" {
  position = ring_position("h3=12 c3=. i4=G")
  verdict = choose(position, 200, each(1, 2, 3)) else panic("there are moves")
  next = position.following(verdict.move)
  expect next.ending() is none
  expect choices.all(next).all(march => next.following(march).ending() is none)
}

test "he has a move that's allowed whenever the duel isn't over" {
  for seed in 0..40 {
    position = scattered(seed, :monkey)
    is_allowed = choose(position, 5, seed) is some(verdict) and position.allows(verdict.move)
    expect is_allowed == (position.ending() is none)
  }
}

test "with one hopeless move left, he still makes for the garden" {
  position = Position { ..ring_position("h3=12"), incense: 1 }
  expect choose(position, 50, 1)?.move == move_of(:split(3), "h3", "f5")
}

test "whenever he's sure of a win or a loss, he's right" {
  set_time_limit(120s)
  var wins = 0, losses = 0
  for seed in 0..40 {
    position = Position { ..scattered(seed, :monkey), incense: 2 }
    if threats.winning_move(position) is not none { continue }
    verdict = choose(position, 400, seed) else continue
    if verdict.hope == 1.0 {
      expect can_force_a_win(position.following(verdict.move), :monkey)
      wins += 1
    } else if verdict.hope == 0.0 {
      expect not can_force_a_win(position, :monkey)
      losses += 1
    }
  }

  expect wins >= 2 and losses >= 2
}

fn expect_up_to_date(node: Node, position: Position) {
  if node.branches.is_empty() { return }
  hopes = node.branches.map(branch => branch.node.hope)
  expect hopes.has(node.hope)
  expect hopes.all(hope => if position.turn == :monkey {
    hope <= node.hope
  } else {
    hope >= node.hope
  })

  // The visit that made a node sprout went no further.
  expect node.visits == 1 + node.branches.sum(branch => branch.node.visits)
  var own_total = node.total
  for branch in node.branches {
    own_total -= branch.node.total
    expect_up_to_date(branch.node, position.following(branch.move))
  }

  expect -0.000001 < own_total < 1.000001
}

test "each daydream's news reaches every node above it" {
  var rng = random.new(1), root = Node { hope: 0.5 }
  for _ in 0..200 { _ = root.visit(opening, edit rng) }

  expect_up_to_date(root, opening)
}

fn visited(hope: F64, visits: Size) -> Node { Node { hope, visits, total: hope * F64(visits) } }

fn fork(nodes: [Node]) -> Node {
  move = move_of(:leap, "i3", "h3")
  Node { ..visited(0.5, 100), branches: nodes.map(node => Branch { move, node }) }
}

test "each side explores its own best line, or one that's nearly as good and less known" {
  known = fork([visited(0.5, 30), visited(0.7, 30), visited(0.3, 30)])
  expect (known.most_tempting(:monkey), known.most_tempting(:heaven)) == (1, 2)
  expect fork([visited(0.52, 98), visited(0.5, 1)]).most_tempting(:monkey) == 1
}

test "a sure win beats the most visited move, and any move beats a sure loss" {
  expect visited(1.0, 1).rank()
    > visited(0.4, 90).rank()
    > visited(0.6, 2).rank()
    > visited(0.0, 99).rank()
}
