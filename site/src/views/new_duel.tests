import test_tabs { BrowserTab, open_tab, wait }
import ../reading { bodies, click_cells, moves_made, open_duel }
import ./lessons { open_trial }

with test_tabs

fn warns(tab: BrowserTab) -> Bool {
  tab.click("New duel")
  is_shown = tab.is_visible("Beginning will replace your unfinished duel.")
  tab.click("Cancel")
  is_shown
}

test "the dialog warns of replacing a duel with something to undo or redo, and Cancel keeps it" {
  tab = open_tab("/")
  expect not warns(tab)
  click_cells(tab, "h3")
  expect warns(tab)
  open_trial(tab, "Fiery Eyes")
  expect warns(tab)
  for label in ["Back to the duel", "Undo"] { tab.click(label) }
  expect warns(tab)
  tab.click("Redo")
  expect bodies(tab) == "h3=12"
  for label in ["New duel", "Begin"] { tab.click(label) }
  expect bodies(tab) == "i3=12" and not warns(tab)
}

test "it doesn't warn of a duel that's over, until its ending is undone" {
  tab = open_duel()
  click_cells(tab, "h3 g3 g4 h3")
  expect not warns(tab)
  tab.click("Undo")
  expect warns(tab)
}

test "it doesn't warn of a duel in which only the computer has moved" {
  tab = open_duel(seat: each("Watch", "Command Heaven"))
  wait(2s)
  expect moves_made(tab) == 2 and not warns(tab)
  open_trial(tab, "Fiery Eyes")
  expect not warns(tab)
}

test "it goes by this tab's duel, and not by a trial or another tab's" {
  tab = open_duel()
  click_cells(open_tab("/"), "h3")
  open_trial(tab, "Pluck a Hair")
  click_cells(tab, "h2 f4")
  expect not warns(tab)
  tab.click("Back to the duel")
  click_cells(tab, "i2")
  open_trial(tab, "Fiery Eyes")
  click_cells(tab, "e9")
  tab.click("Merge into e5 (8)")
  expect warns(tab)
}
