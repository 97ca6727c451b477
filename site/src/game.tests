import json
import random
import test_tabs { BrowserTab, becomes_true, css, open_tab, wait }
import ./acting { click_all, click_cells, open_duel, open_saved, open_trial }
import ./play/duel { Duel }
import ./reading {
  banner, bodies, cells_with, expect_board, figures, guards, markers, moves_made, passed_trials,
  ring_guards, story,
}
import ./rules/choices
import ./rules/position { opening }
import ./rules/samples { move_of, ring_with }
import ./thinker { Device }

with test_tabs

test "Heaven answers after the second move, and its guards can't be moved for it" {
  tab = open_tab("/")
  expect banner(tab)
    == "Your move: Heaven is slow to wake, so the Monkey King opens with two moves."
  click_cells(tab, "h3")
  wait(5s)
  expect moves_made(tab) == 1
  click_cells(tab, "f5 c3 b2")
  expect tab.is_visible("Mighty Spirit is thinking…") and moves_made(tab) == 2
  wait(5s)
  expect tab.is_visible("Your move") and moves_made(tab) == 3
}

data NoWorker {}

NoWorker is Device {
  fn may_have_workers(self) -> Bool { false }
}

test "Heaven still answers where no worker can be started" with Device = NoWorker {} {
  tab = open_tab("/")
  click_cells(tab, "h3 f5")
  wait(5s)
  expect tab.is_visible("Your move") and moves_made(tab) == 3
  expect Device.may_have_workers.calls.size == 1
}

test "a hint still comes where no worker can be started" with Device = NoWorker {} {
  tab = open_duel()
  click_cells(tab, "h3 f5 g4 h4")
  tab.click("Hint")
  wait(1s)
  expect tab.is_visible("Hint: 9 at h3 merges into f5, making 12.")
}

test "the computer opens for the Monkey King when a person commands Heaven" {
  tab = open_duel(seat: "Command Heaven")
  expect tab.is_visible("Stone Monkey is thinking…") and markers(tab) == ""
  wait(5s)
  expect moves_made(tab) == 2
  click_cells(tab, "c4")
  expect markers(tab) == "b3 b4"
}

test "a new duel that's begun while the computer thinks gets no stale move" {
  tab = open_duel(seat: "Watch")
  wait(each(300ms, 705ms))
  click_all(tab, ["New duel", "Be the Monkey King", "Begin"])
  wait(5s)
  expect moves_made(tab) == 0
}

test "a level only counts once the duel is begun" {
  (button, commander) = each(("Cancel", "Mighty Spirit"), ("Begin", "Erlang Shen"))
  tab = open_tab("/")
  click_all(tab, ["New duel", "Hard", button])
  click_cells(tab, "h3 f5")
  expect tab.is_visible("{commander} is thinking…")
}

test "doubles gather into a win, after fair warning" {
  tab = open_duel()
  click_cells(tab, "h3 f5 c3 b2 h3 h4 b2 c3 h4 f4 c3 b2 f4 e5 b2 c3 h4 f4")
  expect banner(tab) == "Heaven to move: The Monkey King threatens to win at e5!"
  expect (tab.count(css(".thread")), tab.count(css(".decisive"))) == (3, 2)
  click_cells(tab, "c3 b2 e5")
  expect banner(tab) == "The Monkey King to move: The Monkey King can win now at e5!"
  tab.click("Gather all in sight (9)")
  expect bodies(tab) == "e5=9 h4=3"
  expect banner(tab) == "The Monkey King wins: He eats the peaches of immortality, every last one."
  expect cells_with(tab, ".feast") == "e5=9" and tab.count(css(".net")) == 0
  click_cells(tab, "b2 c3 h4 h3")
  expect moves_made(tab) == 12
}

test "a Monkey King who barges into the ring is surrounded, even by the easiest commander" {
  tab = open_tab("/")
  click_cells(tab, "h3 g3")
  wait(2s)
  expect bodies(tab) == "" and tab.count(css(".net path")) == 3 * 9
  expect banner(tab).starts_with("Heaven wins: Too many doubles are hairs again.")
}

test "Heaven wins when the twentieth move falls short" {
  tab = open_duel()
  click_cells(tab, "h3 h4")
  for _ in 0..9 { click_cells(tab, "c3 b2 h3 b2 c3 h4") }
  expect banner(tab).starts_with("Heaven wins: The incense has burned out")
}

test "a duel that's watched plays itself to the end" {
  tab = open_duel(seat: "Watch")
  expect becomes_true(60s, () => tab.has_text(css(".banner h2"), "wins"))
}

test "Heaven says how many marches would have opened a winning merge, and makes none of them" {
  tab = open_tab("/")
  click_cells(tab, "h3 f5")
  wait(2s)

  // The body at h3 blocks two of the ring's 30 marches. Of the rest, g4 to h4 opens his view.
  expect tab.has_text(
    css(".thoughts"),
    "28 positions, line by line. Of his 28 marches, 1 would have let the doubles win",
  )
  expect tab.count(css(".decisive")) == 0
}

test "a reload keeps the duel, its players and what was undone" {
  tab = open_duel()
  click_cells(tab, "h3 f5 c3 b2")
  tab.reload()
  expect moves_made(tab) == 3
  tab.click("Undo")
  tab.reload()
  wait(2s)
  expect bodies(tab) == "f5=3 h3=9" and moves_made(tab) == 2 and tab.is_visible("Heaven to move")
  click_all(tab, ["New duel", "Begin"])
  tab.reload()
  expect moves_made(tab) == 0
}

test "the computer still answers if the page is reloaded while it thinks" {
  tab = open_tab("/")
  click_cells(tab, "h3 f5")
  tab.reload()
  wait(2s)
  expect moves_made(tab) == 3
}

test "a saved duel that's been tampered with can't conjure strength" {
  tab = open_duel()
  click_cells(tab, "h3 f5 c3 b2")
  saved = tab.stored(:local, "duel") else panic("the duel was saved")
  (amount, left) = each(("9", "h3=12"), ("0", "i3=12"), ("0.5", "i3=12"))
  tab.store(:local, "duel", saved.replace(`"split":3`, `"split":` + amount))
  tab.reload()
  expect bodies(tab) == left
}

test "Redo can't conjure strength from a saved duel that's been tampered with" {
  tab = open_duel()
  click_cells(tab, "h3 f5 c3 b2")
  for _ in 0..3 { tab.click("Undo") }
  saved = tab.stored(:local, "duel") else panic("the duel was saved")
  (amount, left) = each(("2", "f5=2 h3=10"), ("9", "h3=12"), ("0", "i3=12"))
  tab.store(:local, "duel", saved.replace(`"split":3`, `"split":` + amount))
  tab.reload()
  for _ in 0..3 { tab.press("r") }
  expect bodies(tab) == left and tab.is_disabled("Redo")
}

test "a damaged list of passed trials marks none, leaves the duel alone, and is begun anew" {
  tab = open_duel()
  click_cells(tab, "h3")
  tab.store(:local, "passed", `["eyes","no_such_trial"]`)
  tab.reload()
  expect bodies(tab) == "h3=12" and passed_trials(tab) == []
  open_trial(tab, "A Shake of the Body")
  click_cells(tab, "e5")
  tab.click("Gather all in sight (8)")
  tab.reload()
  expect passed_trials(tab) == ["2"] and bodies(tab) == "h3=12"
}

test "the Monkey King searches as hard as his level says" {
  (level, name, futures) = each(("Easy", "Stone Monkey", 12), ("Fair", "Sun Wukong", 200))
  tab = open_tab("/")
  click_all(tab, ["New duel", "Command Heaven", level, "Begin"])
  wait(1s)
  expect tab.is_visible("What {name} saw")
  expect tab.has_text(css(".thoughts"), "He daydreamed {futures} futures to choose among 54 moves.")
}

// A duel with a capture in it, which lasts until the incense is out. It favors the kinds of move
// that it has seen least.
fn long_duel(seed: Int) -> Duel {
  var rng = random.new(seed), played = Duel(opening)
  while played.position.ending() != :incense_burned or played.position.board.captured == 0 {
    var options = choices.all(played.position)
    rng.shuffle(edit options)
    rarest = options.min_by(move => played.turns.count(turn => turn.move.kind == move.kind))
    if rarest is some(move) { expect played.play(move) } else { played = Duel(opening) }
  }

  played
}

fn make_by_clicking(tab: BrowserTab, move: Move) {
  click_cells(tab, hex.name(move.from))
  if move.kind is :split(part) { tab.click("Send {part}") }
  match move.kind {
    :merge => tab.click(css(".unions button", showing: "Merge into {hex.name(move.to)}"))
    :gather => tab.click(css(".unions button", showing: "Gather"))
    else => click_cells(tab, hex.name(move.to))
  }
}

fn expect_shown(tab: BrowserTab, expected: Position, count: Int) {
  board = expected.board
  expect_board(tab, board)
  expect moves_made(tab) == count
  expect figures(tab)[1] == "{12 - board.captured} free, {board.captured} captured"
}

test "the longest duel survives a reload after each move, and can be undone and redone" {
  set_time_limit(600s)
  played = long_duel(1)
  expect played.turns.size == 38 and played.position.board.captured > 0
  for kind in [moves.Kind.leap, :split(1), :merge, :gather, :push, :march] {
    expect played.turns.any(turn => turn.move.kind == kind)
  }

  tab = open_duel()
  for i, turn in played.turns {
    make_by_clicking(tab, turn.move)
    tab.reload()
    expect_shown(tab, turn.before.following(turn.move), i + 1)
  }

  for i, turn in reverse played.turns {
    tab.click("Undo")
    if i % 3 == 0 { tab.reload() }
    expect_shown(tab, turn.before, i)
  }

  expect tab.is_disabled("Undo")
  for i, turn in played.turns {
    tab.press("r")
    if i % 6 == 0 { tab.reload() }
    expect_shown(tab, turn.before.following(turn.move), i + 1)
  }

  expect tab.is_disabled("Redo")
}

test "a reload keeps the level and the side, and Undo can't reach the computer's opening" {
  tab = open_tab("/")
  click_all(tab, ["New duel", "Command Heaven", "Fair", "Begin"])
  tab.reload()
  expect tab.is_visible("Sun Wukong is thinking…")
  wait(5s)
  tab.reload()
  tab.press("u")
  expect moves_made(tab) == 2 and tab.is_visible("Your move") and tab.is_disabled("Undo")
}

test "two tabs play their own duels, and the one that changed last is kept" {
  (first, second) = (open_duel(), open_tab("/"))
  click_cells(first, "h3")
  click_cells(second, "i2")
  click_cells(first, "f5")
  expect (bodies(first), bodies(second)) == ("f5=3 h3=9", "i2=12")
  expect bodies(open_tab("/")) == "f5=3 h3=9"

  // A trial isn't a change to the duel, so it mustn't save this tab's older one.
  open_trial(second, "Pluck a Hair")
  click_cells(second, "h2 f4")
  second.click("Undo")
  second.click("Back to the duel")
  expect bodies(open_tab("/")) == "f5=3 h3=9"

  click_cells(second, "h2")
  first.reload()
  expect bodies(first) == "h2=12"
}

test "Redo is a person's change, so it's kept over another tab's duel and its computer's answer" {
  tab = open_duel()
  click_cells(tab, "i2 h2")
  tab.click("Undo")
  other = open_duel(seat: "Be the Monkey King")
  click_cells(other, "h3 f5")
  tab.click("Redo")
  wait(2s)
  expect moves_made(other) == 3 and bodies(open_tab("/")) == "h2=12"
}

test "the duel goes on when the browser has no room to save it, and is saved once it has" {
  tab = open_tab("/")
  tab.set_storage_full(true)
  click_cells(tab, "h3 f5")
  wait(2s)
  expect moves_made(tab) == 3 and tab.stored(:local, "duel") is none
  tab.set_storage_full(false)
  tab.click("Undo")
  tab.reload()
  expect bodies(tab) == "h3=12"
}

test "a level that's changed while the computer thinks gets no move from the old one" {
  tab = open_duel(seat: "Command Heaven")
  wait(705ms)
  click_all(tab, ["New duel", "Fair", "Begin"])
  wait(500ms)
  expect moves_made(tab) == 0
  wait(500ms)
  expect moves_made(tab) == 1 and tab.has_text(css(".thoughts"), "He daydreamed 200 futures")
}

test "a duel that's playing itself in another tab doesn't erase this one" {
  watched = open_duel(seat: "Watch")
  tab = open_duel()
  click_cells(tab, "i2 h2")
  wait(2s)
  expect moves_made(watched) > 0
  tab.reload()
  expect bodies(tab) == "h2=12" and tab.is_visible("Heaven to move")
}

test "whatever the computer plays in another tab, the duel that a person changed last is kept" {
  set_time_limit(120s)
  (seat, opened, changed) = each(
    ("Watch", "", "i2"),
    ("Command Heaven", "", "i2 h2"),
    ("Be the Monkey King", "h3 f5", "i2 h2"),
    ("Be the Monkey King", "h3 f5", "h3"),
    ("Be the Monkey King", "h3 f5", ""),
  )
  other = open_duel(seat: seat)
  click_cells(other, opened)
  made = moves_made(other)
  is_behind_a_trial = each(false, true)
  if is_behind_a_trial { open_trial(other, "Fiery Eyes") }

  tab = open_duel(seat: "Be the Monkey King")
  click_cells(tab, changed)
  wait(2s)
  if is_behind_a_trial { other.click("Back to the duel") }
  wait(2s)
  expect moves_made(other) > made

  told = story(tab)
  tab.reload()
  expect story(tab) == told and tab.is_visible("Your move")
}

test "the computer's answer is saved, even if the move that it answers couldn't be" {
  tab = open_tab("/")
  tab.set_storage_full(each(false, true))
  click_cells(tab, "h3 f5")
  tab.set_storage_full(false)
  wait(2s)
  tab.reload()
  expect moves_made(tab) == 3
}

// The other tests read what this build wrote, so they'd miss a change in how cells are numbered.
test "what an earlier build saved still brings back its duel and its passed trials" {
  tab = open_tab("/")
  tab.store(:local, "passed", `["eyes","feast"]`)
  made = [
    `{"kind":{"split":3},"from":58,"to":60},{"kind":"merge","from":60,"to":58}`,
    `{"kind":"march","from":13,"to":6},{"kind":"leap","from":58,"to":52}`,
    `{"kind":"march","from":6,"to":13},{"kind":"push","from":52,"to":45}`,
    `{"kind":"march","from":13,"to":6},{"kind":{"split":1},"from":45,"to":38}`,
    `{"kind":"march","from":6,"to":13},{"kind":{"split":2},"from":45,"to":44}`,
    `{"kind":"march","from":13,"to":6},{"kind":"gather","from":45,"to":45}`,
  ]
  players = `{"seat":"heaven","level":"fair"}`
  tab.store(:local, "duel", `{"setup":` + players + `,"moves":[` + made.join(",") + "]}")
  tab.reload()
  expect bodies(tab) == "g3=12" and guards(tab) == "b2 c4 c5 d2 d3 d6 e3 e7 f3 f6 g4 g5"
  expect moves_made(tab) == 12 and tab.is_visible("Your move") and tab.is_disabled("Redo")
  click_cells(tab, "b2 c3")
  expect tab.is_visible("Sun Wukong is thinking…")
  expect passed_trials(tab) == ["1", "8"]
}

test "a duel that was saved before there were formations opens in The Ring, with its Redo" {
  tab = open_tab("/")
  tab.store(
    :local,
    "duel",
    `{"setup":{"seat":"both","level":"easy"},"moves":[{"kind":"leap","from":58,"to":52}],"undone":[{"kind":{"split":3},"from":52,"to":39}]}`,
  )
  tab.reload()
  expect bodies(tab) == "h3=12" and guards(tab) == ring_guards
  tab.click("Redo")
  expect bodies(tab) == "f5=3 h3=9" and tab.is_visible("18 moves left")
}

test "the computer's answer is saved in a duel from before there were formations" {
  tab = open_tab("/")
  tab.store(
    :local,
    "duel",
    `{"moves":[{"kind":"leap","from":58,"to":52},{"kind":{"split":3},"from":52,"to":39}]}`,
  )
  tab.reload()
  wait(2s)
  tab.reload()
  expect moves_made(tab) == 3
}

fn with_a_bad_move() -> Saved {
  moves = [move_of(:leap, "i3", "h3"), move_of(:leap, "h3", "a3")]
  Saved { setup: Setup { seat: :neither }, moves }
}

fn with_eleven_guards() -> Saved {
  Saved { ..with_a_bad_move(), start: Start { formation: :arranged(ring_with("i3=12 c3=.")) } }
}

test "the computer's moves are kept after a damaged save" {
  (saved, count, left) = each((with_a_bad_move(), 1, "h3=12"), (with_eleven_guards(), 0, "i3=12"))
  tab = open_saved(saved)
  expect (moves_made(tab), bodies(tab)) == (count, left)
  expect guards(tab) == ring_guards
  expect becomes_true(10s, () => moves_made(tab) == 3)
  tab.click("Pause")
  told = story(tab)
  tab.reload()
  expect story(tab) == told
}

test "after a damaged save, the computer's moves still don't replace another tab's duel" {
  first = open_saved(with_a_bad_move())
  first.click("Pause")
  click_cells(open_duel(), "h4")
  first.click("Resume")
  expect becomes_true(10s, () => moves_made(first) == 3)
  third = open_tab("/")
  expect bodies(third) == "h4=12" and moves_made(third) == 1
  expect third.is_visible("The Monkey King to move")
}

// Some random moves that leave the computer to move, and perhaps some damage.
fn haphazard_save(seat: duel.Seat, damage: Str, edit rng: random.Rng) -> Saved {
  var played = Session(Setup { seat })
  least = rng.below(4)
  while played.current().turns.size < least or plays(seat, played.current().position.turn) {
    move = rng.choice(choices.all(played.current().position)) else panic("the duel isn't over")
    expect played.play(move)
  }

  var saved = played.to_saved()
  if damage.contains("move") { saved.moves.push(move_of(:leap, "a1", "i5")) }
  if damage.contains("redo") { saved.undone = choices.all(played.current().position)[..1] }
  if damage.contains("start") { saved.start = with_eleven_guards().start }
  saved
}

test "whatever was saved, a reload keeps the computer's moves, unless another tab has saved since" {
  set_time_limit(240s)
  var rng = random.new(1)
  seat = each(duel.Seat.monkey, duel.Seat.heaven, duel.Seat.neither)
  for damage in ["", "move", "redo", "move and redo", "start"] {
    // The Monkey King opens the duel that a refused start gives.
    opening_moves = if seat == :monkey and damage == "start" { "h3 f5" } else { "" }
    for is_replaced in [false, true] {
      saved = haphazard_save(seat, damage, edit rng)
      tab = open_saved(saved)
      click_cells(tab, opening_moves)
      made = moves_made(tab)

      // The other tab's duel is as like this one as it can be, and still be told apart.
      others = json.encode(if damage.is_empty() { Saved {} } else { saved.restore().to_saved() })
      if is_replaced { tab.store(:local, "duel", others) }
      expect becomes_true(5s, () => moves_made(tab) > made)
      if is_replaced {
        expect tab.stored(:local, "duel") == others
      } else {
        told = story(tab)
        tab.reload()
        expect (damage, story(tab)) == (damage, told)
      }

      tab.close()
    }
  }
}

test "after a damaged save, the computer's moves that found no room are saved with its next" {
  tab = open_saved(with_a_bad_move())
  tab.set_storage_full(true)
  expect becomes_true(10s, () => moves_made(tab) == 3)
  tab.set_storage_full(false)
  expect becomes_true(10s, () => moves_made(tab) == 4)
  tab.reload()
  expect moves_made(tab) == 4
}
