import test_tabs { becomes_true, css, open_tab, wait }
import ../acting { click_all, click_cells, open_duel, open_trial }
import ../reading { banner, bodies, markers, moves_made }

with test_tabs

test "Heaven answers after the second move, and its guards can't be moved for it" {
  tab = open_tab("/")
  expect banner(tab)
    == "Your move: Heaven is slow to wake, so the Monkey King opens with two moves."
  click_cells(tab, "h3")
  wait(5s)
  expect moves_made(tab) == 1
  click_cells(tab, "f5 c3 b2")
  expect tab.is_visible("Mighty Spirit is thinking…") and moves_made(tab) == 2
  wait(5s)
  expect tab.is_visible("Your move") and moves_made(tab) == 3
}

test "the computer opens for the Monkey King when a person commands Heaven" {
  tab = open_duel(seat: "Command Heaven")
  expect tab.is_visible("Stone Monkey is thinking…") and markers(tab) == ""
  wait(5s)
  expect moves_made(tab) == 2
  click_cells(tab, "c4")
  expect markers(tab) == "b3 b4"
}

test "a duel that's watched plays itself to the end" {
  tab = open_duel(seat: "Watch")
  expect becomes_true(60s, () => tab.has_text(css(".banner h2"), "wins"))
}

test "a new duel that's begun while the computer thinks gets no stale move" {
  tab = open_duel(seat: "Watch")
  wait(each(300ms, 705ms))
  click_all(tab, ["New duel", "Be the Monkey King", "Begin"])
  wait(5s)
  expect moves_made(tab) == 0
}

test "the computer lets a capture be seen before it answers" {
  tab = open_tab("/")
  open_trial(tab, "Pluck a Hair")
  click_cells(tab, "e5 e3")
  wait(1500ms)
  expect bodies(tab) == "e5=2 h2=7" and moves_made(tab) == 1
  wait(500ms)
  expect moves_made(tab) == 2
}

test "a level only counts once the duel is begun" {
  (button, commander) = each(("Cancel", "Mighty Spirit"), ("Begin", "Erlang Shen"))
  tab = open_tab("/")
  click_all(tab, ["New duel", "Hard", button])
  click_cells(tab, "h3 f5")
  expect tab.is_visible("{commander} is thinking…")
}

test "a level that's changed while the computer thinks gets no move from the old one" {
  tab = open_duel(seat: "Command Heaven")
  wait(705ms)
  click_all(tab, ["New duel", "Fair", "Begin"])
  wait(500ms)
  expect moves_made(tab) == 0
  wait(500ms)
  expect moves_made(tab) == 1 and tab.has_text(css(".thoughts"), "He daydreamed 200 futures")
}

test "the Monkey King searches as hard as his level says" {
  (level, name, futures) = each(("Easy", "Stone Monkey", 12), ("Fair", "Sun Wukong", 200))
  tab = open_tab("/")
  click_all(tab, ["New duel", "Command Heaven", level, "Begin"])
  wait(1s)
  expect tab.is_visible("What {name} saw")
  expect tab.has_text(css(".thoughts"), "He daydreamed {futures} futures to choose among 54 moves.")
}
