// Saved text that this page would never have written.
import json
import random
import test_tabs { becomes_true, open_tab }
import ../acting { click_cells, open_duel, open_saved, open_trial }
import ../play/duel { Seat, plays }
import ../play/session { Saved, Session, Setup }
import ../reading { bodies, guards, moves_made, passed_trials, ring_guards, story }
import ../rules/choices
import ../rules/samples { move_of, ring_with }
import ../rules/start { Start }

with test_tabs

test "a saved duel that's been tampered with can't conjure strength" {
  tab = open_duel()
  click_cells(tab, "h3 f5 c3 b2")
  saved = tab.stored(:local, "duel") else panic("the duel was saved")
  (amount, left) = each(("9", "h3=12"), ("0", "i3=12"), ("0.5", "i3=12"))
  tab.store(:local, "duel", saved.replace(`"split":3`, `"split":` + amount))
  tab.reload()
  expect bodies(tab) == left
}

test "Redo can't conjure strength from a saved duel that's been tampered with" {
  tab = open_duel()
  click_cells(tab, "h3 f5 c3 b2")
  for _ in 0..3 { tab.click("Undo") }
  saved = tab.stored(:local, "duel") else panic("the duel was saved")
  (amount, left) = each(("2", "f5=2 h3=10"), ("9", "h3=12"), ("0", "i3=12"))
  tab.store(:local, "duel", saved.replace(`"split":3`, `"split":` + amount))
  tab.reload()
  for _ in 0..3 { tab.press("r") }
  expect bodies(tab) == left and tab.is_disabled("Redo")
}

test "a damaged list of passed trials marks none, leaves the duel alone, and is begun anew" {
  tab = open_duel()
  click_cells(tab, "h3")
  tab.store(:local, "passed", `["eyes","no_such_trial"]`)
  tab.reload()
  expect bodies(tab) == "h3=12" and passed_trials(tab) == []
  open_trial(tab, "A Shake of the Body")
  click_cells(tab, "e5")
  tab.click("Gather all in sight (8)")
  tab.reload()
  expect passed_trials(tab) == ["2"] and bodies(tab) == "h3=12"
}

fn with_a_bad_move() -> Saved {
  moves = [move_of(:leap, "i3", "h3"), move_of(:leap, "h3", "a3")]
  Saved { setup: Setup { seat: :neither }, moves }
}

fn with_eleven_guards() -> Saved {
  Saved { ..with_a_bad_move(), start: Start { formation: :arranged(ring_with("i3=12 c3=.")) } }
}

test "the computer's moves are kept after a damaged save" {
  (saved, count, left) = each((with_a_bad_move(), 1, "h3=12"), (with_eleven_guards(), 0, "i3=12"))
  tab = open_saved(saved)
  expect (moves_made(tab), bodies(tab)) == (count, left)
  expect guards(tab) == ring_guards
  expect becomes_true(10s, () => moves_made(tab) == 3)
  tab.click("Pause")
  told = story(tab)
  tab.reload()
  expect story(tab) == told
}

test "after a damaged save, the computer's moves still don't replace another tab's duel" {
  first = open_saved(with_a_bad_move())
  first.click("Pause")
  click_cells(open_duel(), "h4")
  first.click("Resume")
  expect becomes_true(10s, () => moves_made(first) == 3)
  third = open_tab("/")
  expect bodies(third) == "h4=12" and moves_made(third) == 1
  expect third.is_visible("The Monkey King to move")
}

test "after a damaged save, the computer's moves that found no room are saved with its next" {
  tab = open_saved(with_a_bad_move())
  tab.set_storage_full(true)
  expect becomes_true(10s, () => moves_made(tab) == 3)
  tab.set_storage_full(false)
  expect becomes_true(10s, () => moves_made(tab) == 4)
  tab.reload()
  expect moves_made(tab) == 4
}

// Some random moves that leave the computer to move, and perhaps some damage.
fn haphazard_save(seat: Seat, damage: Str, edit rng: random.Rng) -> Saved {
  var played = Session(Setup { seat })
  least = rng.below(4)
  while played.current().turns.size < least or plays(seat, played.current().position.turn) {
    move = rng.choice(choices.all(played.current().position)) else panic("the duel isn't over")
    expect played.play(move)
  }

  var saved = played.to_saved()
  if damage.contains("move") { saved.moves.push(move_of(:leap, "a1", "i5")) }
  if damage.contains("redo") { saved.undone = choices.all(played.current().position)[..1] }
  if damage.contains("start") { saved.start = with_eleven_guards().start }
  saved
}

test "whatever was saved, a reload keeps the computer's moves, unless another tab has saved since" {
  set_time_limit(240s)
  var rng = random.new(1)
  seat = each(Seat.monkey, Seat.heaven, Seat.neither)
  for damage in ["", "move", "redo", "move and redo", "start"] {
    // The Monkey King opens the duel that a refused start gives.
    opening_moves = if seat == :monkey and damage == "start" { "h3 f5" } else { "" }
    for is_replaced in [false, true] {
      saved = haphazard_save(seat, damage, edit rng)
      tab = open_saved(saved)
      click_cells(tab, opening_moves)
      made = moves_made(tab)

      // The other tab's duel is as like this one as it can be, and still be told apart.
      others = json.encode(if damage.is_empty() { Saved {} } else { saved.restore().to_saved() })
      if is_replaced { tab.store(:local, "duel", others) }
      expect becomes_true(5s, () => moves_made(tab) > made)
      if is_replaced {
        expect tab.stored(:local, "duel") == others
      } else {
        told = story(tab)
        tab.reload()
        expect (damage, story(tab)) == (damage, told)
      }

      tab.close()
    }
  }
}
