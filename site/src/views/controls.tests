import test_tabs { css, open_tab, wait }
import ../acting { click_all, click_cells, open_duel }
import ../reading { banner, bodies, cells_with, figures, guards, moves_made, story }

with test_tabs

test "Undo takes back a move with its answer, whether or not that has come yet" {
  tab = open_tab("/")
  expect tab.is_disabled("Undo")
  click_cells(tab, "h3 g3")
  wait(each(0ms, 705ms, 2s))
  tab.click("Undo")
  wait(2s)
  expect bodies(tab) == "h3=12" and moves_made(tab) == 1
  expect figures(tab) == ["0 of 8", "12 free, 0 captured", "19 moves left"]
  expect tab.count(css(".thoughts, .sliding, .finale")) == 0
  tab.press("u")
  tab.press("u")
  expect bodies(tab) == "i3=12" and tab.is_disabled("Undo")
}

test "Redo puts back each move with the same answer, at once, and across a reload" {
  tab = open_tab("/")
  expect tab.is_disabled("Redo")
  click_cells(tab, "h3 f5")
  wait(2s)
  (posts, told) = (guards(tab), story(tab))
  for _ in 0..2 { tab.click("Undo") }
  expect (bodies(tab), figures(tab)[2]) == ("i3=12", "20 moves left")
  tab.click("Redo")
  expect (bodies(tab), figures(tab)[2]) == ("h3=12", "19 moves left")
  tab.reload()
  tab.click("Redo")
  for _ in 0..2 {
    expect (bodies(tab), figures(tab)[2], guards(tab)) == ("f5=3 h3=9", "18 moves left", posts)
    expect story(tab) == told and told.size == 3
    expect tab.is_disabled("Redo") and tab.is_visible("Your move")
    wait(2s)
  }
}

test "the computer answers a move that's redone, if it hadn't before the Undo" {
  tab = open_tab("/")
  click_cells(tab, "h3 f5")
  wait(each(0ms, 705ms))
  click_all(tab, ["Undo", "Undo", "Redo"])
  tab.reload()
  tab.click("Redo")
  expect tab.is_visible("Mighty Spirit is thinking…") and moves_made(tab) == 2
  wait(5s)
  expect tab.is_visible("Your move") and moves_made(tab) == 3 and tab.is_disabled("Redo")
  tab.reload()
  expect moves_made(tab) == 3
}

test "Redo goes as far as the ending, and any move or a fresh start forgets it" {
  tab = open_duel()
  click_cells(tab, "h3 g3 g4 h3")
  tab.click("Undo")
  expect bodies(tab) == "g3=12" and tab.is_visible("12 free, 0 captured")
  tab.press("r")
  expect banner(tab).starts_with("Heaven wins") and tab.is_visible("0 free, 12 captured")
  for _ in 0..2 { tab.click("Undo") }
  expect tab.is_enabled("Redo")
  match each("another move", "the same move", "a new duel") {
    "another move" => click_cells(tab, "h4")
    "the same move" => click_cells(tab, "g3")
    else => click_all(tab, ["New duel", "Begin"])
  }

  expect tab.is_disabled("Redo")
  tab.reload()
  expect tab.is_disabled("Redo")
}

test "a pick or a hint doesn't forget what can be redone, and Redo drops a hint that's on its way" {
  tab = open_duel()
  click_cells(tab, "h3 f5 g4 h4 f5 e5")
  tab.click("Undo")
  click_cells(tab, "f5")
  tab.click("Send 2")
  tab.click("Hint")
  wait(each(0ms, 1s))
  tab.click("Redo")
  wait(1s)
  expect bodies(tab) == "e5=3 h3=9" and tab.count(css(".halo, .hint")) == 0
}

test "R does nothing when there's nothing to redo" {
  tab = open_duel()
  click_cells(tab, "h3 f5 g4 h4")
  tab.press("h")
  tab.press("r")
  wait(1s)
  expect cells_with(tab, ".hint") == "f5" and moves_made(tab) == 3
}

test "a duel that's watched has neither Undo nor Redo" {
  tab = open_duel(seat: "Watch")
  expect tab.texts(css(".sidebar button")) == ["Pause"]
}

test "Play again starts the same kind of duel" {
  tab = open_duel()
  click_cells(tab, "h3 g3 g4 h3")
  tab.click("Play again")
  expect bodies(tab) == "i3=12" and tab.is_visible("The Monkey King to move")
}

test "a duel that's watched can be paused, and the next one isn't" {
  tab = open_duel(seat: "Watch")
  tab.click("Pause")
  wait(5s)
  expect moves_made(tab) == 0 and tab.is_visible("Paused")
  if each(true, false) {
    tab.click("Resume")
  } else {
    click_all(tab, ["New duel", "Command Heaven", "Begin"])
  }

  wait(1s)
  expect moves_made(tab) == 1
}

test "a watched duel can't be paused once it's over, and Play again plays it again" {
  tab = open_tab("/")
  click_all(tab, ["New duel", "Watch", "The Ring"])
  tab.type("Incense", "1")
  tab.click("Begin")
  wait(5s)
  expect moves_made(tab) == 1 and tab.is_visible("Heaven wins") and tab.is_disabled("Pause")
  tab.click("Play again")
  expect moves_made(tab) == 0 and figures(tab)[2] == "1 move left" and tab.is_enabled("Pause")
  wait(5s)
  expect moves_made(tab) == 1 and tab.is_visible("Heaven wins")
}
