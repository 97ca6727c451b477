// Several tabs share one saved duel.
import test_tabs { open_tab, wait }
import ../acting { click_all, click_cells, open_duel, open_trial }
import ../reading { bodies, guards, moves_made, story, watchtower_guards }

with test_tabs

test "two tabs play their own duels, and the one that changed last is kept" {
  (first, second) = (open_duel(), open_tab("/"))
  click_cells(first, "h3")
  click_cells(second, "i2")
  click_cells(first, "f5")
  expect (bodies(first), bodies(second)) == ("f5=3 h3=9", "i2=12")
  expect bodies(open_tab("/")) == "f5=3 h3=9"

  // A trial isn't a change to the duel, so it mustn't save this tab's older one.
  open_trial(second, "Pluck a Hair")
  click_cells(second, "h2 f4")
  second.click("Undo")
  second.click("Back to the duel")
  expect bodies(open_tab("/")) == "f5=3 h3=9"

  click_cells(second, "h2")
  first.reload()
  expect bodies(first) == "h2=12"
}

test "Redo is a person's change, so it's kept over another tab's duel and its computer's answer" {
  tab = open_duel()
  click_cells(tab, "i2 h2")
  tab.click("Undo")
  other = open_duel(seat: "Be the Monkey King")
  click_cells(other, "h3 f5")
  tab.click("Redo")
  wait(2s)
  expect moves_made(other) == 3 and bodies(open_tab("/")) == "h2=12"
}

test "a duel that's playing itself in another tab doesn't erase this one" {
  watched = open_duel(seat: "Watch")
  tab = open_duel()
  click_cells(tab, "i2 h2")
  wait(2s)
  expect moves_made(watched) > 0
  tab.reload()
  expect bodies(tab) == "h2=12" and tab.is_visible("Heaven to move")
}

test "whatever the computer plays in another tab, the duel that a person changed last is kept" {
  set_time_limit(120s)
  (seat, opened, changed) = each(
    ("Watch", "", "i2"),
    ("Command Heaven", "", "i2 h2"),
    ("Be the Monkey King", "h3 f5", "i2 h2"),
    ("Be the Monkey King", "h3 f5", "h3"),
    ("Be the Monkey King", "h3 f5", ""),
  )
  other = open_duel(seat: seat)
  click_cells(other, opened)
  made = moves_made(other)
  is_behind_a_trial = each(false, true)
  if is_behind_a_trial { open_trial(other, "Fiery Eyes") }

  tab = open_duel(seat: "Be the Monkey King")
  click_cells(tab, changed)
  wait(2s)
  if is_behind_a_trial { other.click("Back to the duel") }
  wait(2s)
  expect moves_made(other) > made

  told = story(tab)
  tab.reload()
  expect story(tab) == told and tab.is_visible("Your move")
}

test "a computer's move in one tab isn't saved over a duel that only differs in its start" {
  watched = open_duel(seat: "Watch")
  tab = open_tab("/")
  click_all(tab, ["New duel", "Watch", "The Watchtowers", "Begin", "Pause"])
  wait(2s)
  tab.reload()
  expect moves_made(watched) > 0 and moves_made(tab) == 0 and guards(tab) == watchtower_guards
}
