import test_tabs { becomes_true, css, open_tab, wait }
import ./acting { click_all, click_cells, open_duel }
import ./reading { banner, bodies, cells_with, markers, moves_made }
import ./thinker { Device }

with test_tabs

test "Heaven answers after the second move, and its guards can't be moved for it" {
  tab = open_tab("/")
  expect banner(tab)
    == "Your move: Heaven is slow to wake, so the Monkey King opens with two moves."
  click_cells(tab, "h3")
  wait(5s)
  expect moves_made(tab) == 1
  click_cells(tab, "f5 c3 b2")
  expect tab.is_visible("Mighty Spirit is thinking…") and moves_made(tab) == 2
  wait(5s)
  expect tab.is_visible("Your move") and moves_made(tab) == 3
}

data NoWorker {}

NoWorker is Device {
  fn may_have_workers(self) -> Bool { false }
}

test "Heaven still answers where no worker can be started" with Device = NoWorker {} {
  tab = open_tab("/")
  click_cells(tab, "h3 f5")
  wait(5s)
  expect tab.is_visible("Your move") and moves_made(tab) == 3
  expect Device.may_have_workers.calls.size == 1
}

test "a hint still comes where no worker can be started" with Device = NoWorker {} {
  tab = open_duel()
  click_cells(tab, "h3 f5 g4 h4")
  tab.click("Hint")
  wait(1s)
  expect tab.is_visible("Hint: 9 at h3 merges into f5, making 12.")
}

test "the computer opens for the Monkey King when a person commands Heaven" {
  tab = open_duel(seat: "Command Heaven")
  expect tab.is_visible("Stone Monkey is thinking…") and markers(tab) == ""
  wait(5s)
  expect moves_made(tab) == 2
  click_cells(tab, "c4")
  expect markers(tab) == "b3 b4"
}

test "a new duel that's begun while the computer thinks gets no stale move" {
  tab = open_duel(seat: "Watch")
  wait(each(300ms, 705ms))
  click_all(tab, ["New duel", "Be the Monkey King", "Begin"])
  wait(5s)
  expect moves_made(tab) == 0
}

test "a level only counts once the duel is begun" {
  (button, commander) = each(("Cancel", "Mighty Spirit"), ("Begin", "Erlang Shen"))
  tab = open_tab("/")
  click_all(tab, ["New duel", "Hard", button])
  click_cells(tab, "h3 f5")
  expect tab.is_visible("{commander} is thinking…")
}

test "doubles gather into a win, after fair warning" {
  tab = open_duel()
  click_cells(tab, "h3 f5 c3 b2 h3 h4 b2 c3 h4 f4 c3 b2 f4 e5 b2 c3 h4 f4")
  expect banner(tab) == "Heaven to move: The Monkey King threatens to win at e5!"
  expect (tab.count(css(".thread")), tab.count(css(".decisive"))) == (3, 2)
  click_cells(tab, "c3 b2 e5")
  expect banner(tab) == "The Monkey King to move: The Monkey King can win now at e5!"
  tab.click("Gather all in sight (9)")
  expect bodies(tab) == "e5=9 h4=3"
  expect banner(tab) == "The Monkey King wins: He eats the peaches of immortality, every last one."
  expect cells_with(tab, ".feast") == "e5=9" and tab.count(css(".net")) == 0
  click_cells(tab, "b2 c3 h4 h3")
  expect moves_made(tab) == 12
}

test "a Monkey King who barges into the ring is surrounded, even by the easiest commander" {
  tab = open_tab("/")
  click_cells(tab, "h3 g3")
  wait(2s)
  expect bodies(tab) == "" and tab.count(css(".net path")) == 3 * 9
  expect banner(tab).starts_with("Heaven wins: Too many doubles are hairs again.")
}

test "Heaven wins when the twentieth move falls short" {
  tab = open_duel()
  click_cells(tab, "h3 h4")
  for _ in 0..9 { click_cells(tab, "c3 b2 h3 b2 c3 h4") }
  expect banner(tab).starts_with("Heaven wins: The incense has burned out")
}

test "a duel that's watched plays itself to the end" {
  tab = open_duel(seat: "Watch")
  expect becomes_true(60s, () => tab.has_text(css(".banner h2"), "wins"))
}

test "Heaven says how many marches would have opened a winning merge, and makes none of them" {
  tab = open_tab("/")
  click_cells(tab, "h3 f5")
  wait(2s)

  // The body at h3 blocks two of the ring's 30 marches. Of the rest, g4 to h4 opens his view.
  expect tab.has_text(
    css(".thoughts"),
    "28 positions, line by line. Of his 28 marches, 1 would have let the doubles win",
  )
  expect tab.count(css(".decisive")) == 0
}

test "the Monkey King searches as hard as his level says" {
  (level, name, futures) = each(("Easy", "Stone Monkey", 12), ("Fair", "Sun Wukong", 200))
  tab = open_tab("/")
  click_all(tab, ["New duel", "Command Heaven", level, "Begin"])
  wait(1s)
  expect tab.is_visible("What {name} saw")
  expect tab.has_text(css(".thoughts"), "He daydreamed {futures} futures to choose among 54 moves.")
}

test "a level that's changed while the computer thinks gets no move from the old one" {
  tab = open_duel(seat: "Command Heaven")
  wait(705ms)
  click_all(tab, ["New duel", "Fair", "Begin"])
  wait(500ms)
  expect moves_made(tab) == 0
  wait(500ms)
  expect moves_made(tab) == 1 and tab.has_text(css(".thoughts"), "He daydreamed 200 futures")
}
