// What a reload brings back. Damaged saves are in damage.tests, and several tabs in tabs.tests.
import random
import test_tabs { BrowserTab, css, open_tab, wait }
import ../acting { click_all, click_cells, open_duel }
import ../play/duel { Duel }
import ../reading { bodies, expect_board, figures, guards, moves_made, passed_trials, ring_guards }
import ../rules/choices
import ../rules/hex
import ../rules/moves { Move }
import ../rules/position { Position, opening }

with test_tabs

test "a reload keeps the duel, its players and what was undone" {
  tab = open_duel()
  click_cells(tab, "h3 f5 c3 b2")
  tab.reload()
  expect moves_made(tab) == 3
  tab.click("Undo")
  tab.reload()
  wait(2s)
  expect bodies(tab) == "f5=3 h3=9" and moves_made(tab) == 2 and tab.is_visible("Heaven to move")
  click_all(tab, ["New duel", "Begin"])
  tab.reload()
  expect moves_made(tab) == 0
}

test "a reload keeps the level and the side, and Undo can't reach the computer's opening" {
  tab = open_tab("/")
  click_all(tab, ["New duel", "Command Heaven", "Fair", "Begin"])
  tab.reload()
  expect tab.is_visible("Sun Wukong is thinking…")
  wait(5s)
  tab.reload()
  tab.press("u")
  expect moves_made(tab) == 2 and tab.is_visible("Your move") and tab.is_disabled("Undo")
}

test "the computer still answers if the page is reloaded while it thinks" {
  tab = open_tab("/")
  click_cells(tab, "h3 f5")
  tab.reload()
  wait(2s)
  expect moves_made(tab) == 3
}

// A duel with a capture in it, which lasts until the incense is out. It favors the kinds of move
// that it has seen least.
fn long_duel(seed: Int) -> Duel {
  var rng = random.new(seed), played = Duel(opening)
  while played.position.ending() != :incense_burned or played.position.board.captured == 0 {
    var options = choices.all(played.position)
    rng.shuffle(edit options)
    rarest = options.min_by(move => played.turns.count(turn => turn.move.kind == move.kind))
    if rarest is some(move) { expect played.play(move) } else { played = Duel(opening) }
  }

  played
}

fn make_by_clicking(tab: BrowserTab, move: Move) {
  click_cells(tab, hex.name(move.from))
  if move.kind is :split(part) { tab.click("Send {part}") }
  match move.kind {
    :merge => tab.click(css(".unions button", showing: "Merge into {hex.name(move.to)}"))
    :gather => tab.click(css(".unions button", showing: "Gather"))
    else => click_cells(tab, hex.name(move.to))
  }
}

fn expect_shown(tab: BrowserTab, expected: Position, count: Int) {
  board = expected.board
  expect_board(tab, board)
  expect moves_made(tab) == count
  expect figures(tab)[1] == "{12 - board.captured} free, {board.captured} captured"
}

test "the longest duel survives a reload after each move, and can be undone and redone" {
  set_time_limit(600s)
  played = long_duel(1)
  expect played.turns.size == 38 and played.position.board.captured > 0
  for kind in [moves.Kind.leap, :split(1), :merge, :gather, :push, :march] {
    expect played.turns.any(turn => turn.move.kind == kind)
  }

  tab = open_duel()
  for i, turn in played.turns {
    make_by_clicking(tab, turn.move)
    tab.reload()
    expect_shown(tab, turn.before.following(turn.move), i + 1)
  }

  for i, turn in reverse played.turns {
    tab.click("Undo")
    if i % 3 == 0 { tab.reload() }
    expect_shown(tab, turn.before, i)
  }

  expect tab.is_disabled("Undo")
  for i, turn in played.turns {
    tab.press("r")
    if i % 6 == 0 { tab.reload() }
    expect_shown(tab, turn.before.following(turn.move), i + 1)
  }

  expect tab.is_disabled("Redo")
}

test "the duel goes on when the browser has no room to save it, and is saved once it has" {
  tab = open_tab("/")
  tab.set_storage_full(true)
  click_cells(tab, "h3 f5")
  wait(2s)
  expect moves_made(tab) == 3 and tab.stored(:local, "duel") is none
  tab.set_storage_full(false)
  tab.click("Undo")
  tab.reload()
  expect bodies(tab) == "h3=12"
}

test "the computer's answer is saved, even if the move that it answers couldn't be" {
  tab = open_tab("/")
  tab.set_storage_full(each(false, true))
  click_cells(tab, "h3 f5")
  tab.set_storage_full(false)
  wait(2s)
  tab.reload()
  expect moves_made(tab) == 3
}

// The other tests read what this build wrote, so they'd miss a change in how cells are numbered.
test "what an earlier build saved still brings back its duel and its passed trials" {
  tab = open_tab("/")
  tab.store(:local, "passed", `["eyes","feast"]`)
  made = [
    `{"kind":{"split":3},"from":58,"to":60},{"kind":"merge","from":60,"to":58}`,
    `{"kind":"march","from":13,"to":6},{"kind":"leap","from":58,"to":52}`,
    `{"kind":"march","from":6,"to":13},{"kind":"push","from":52,"to":45}`,
    `{"kind":"march","from":13,"to":6},{"kind":{"split":1},"from":45,"to":38}`,
    `{"kind":"march","from":6,"to":13},{"kind":{"split":2},"from":45,"to":44}`,
    `{"kind":"march","from":13,"to":6},{"kind":"gather","from":45,"to":45}`,
  ]
  players = `{"seat":"heaven","level":"fair"}`
  tab.store(:local, "duel", `{"setup":` + players + `,"moves":[` + made.join(",") + "]}")
  tab.reload()
  expect bodies(tab) == "g3=12" and guards(tab) == "b2 c4 c5 d2 d3 d6 e3 e7 f3 f6 g4 g5"
  expect moves_made(tab) == 12 and tab.is_visible("Your move") and tab.is_disabled("Redo")
  click_cells(tab, "b2 c3")
  expect tab.is_visible("Sun Wukong is thinking…")
  expect passed_trials(tab) == ["1", "8"]
}

test "a duel that was saved before there were formations opens in The Ring, with its Redo" {
  tab = open_tab("/")
  tab.store(
    :local,
    "duel",
    `{"setup":{"seat":"both","level":"easy"},"moves":[{"kind":"leap","from":58,"to":52}],"undone":[{"kind":{"split":3},"from":52,"to":39}]}`,
  )
  tab.reload()
  expect bodies(tab) == "h3=12" and guards(tab) == ring_guards
  tab.click("Redo")
  expect bodies(tab) == "f5=3 h3=9" and tab.is_visible("18 moves left")
}

test "the computer's answer is saved in a duel from before there were formations" {
  tab = open_tab("/")
  tab.store(
    :local,
    "duel",
    `{"moves":[{"kind":"leap","from":58,"to":52},{"kind":{"split":3},"from":52,"to":39}]}`,
  )
  tab.reload()
  wait(2s)
  tab.reload()
  expect moves_made(tab) == 3
}
