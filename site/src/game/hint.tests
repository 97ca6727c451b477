import test_tabs { BrowserTab, css, open_tab, wait }
import ../acting { click_cells, open_duel }
import ../reading { bodies, cells_with, markers, moves_made }

with test_tabs

test "a hint picks the piece and points at the cell, but leaves the move to be made" {
  tab = open_duel()
  click_cells(tab, "h3 f5 g4 h4")
  tab.click("Hint")
  wait(1s)
  expect tab.is_visible("Hint: 9 at h3 merges into f5, making 12.")
  expect (cells_with(tab, ".halo"), cells_with(tab, ".hint"), moves_made(tab)) == ("h3", "f5", 3)
  tab.press("escape")
  expect tab.count(css(".halo, .hint")) == 0
}

test "H gives no hint for the computer's turn, or once the duel is over" {
  tab = open_tab("/")
  click_cells(tab, "h3 g3")
  tab.press("h")
  wait(500ms)
  expect tab.count(css(".hint")) == 0 and moves_made(tab) == 2
  wait(2s)
  tab.press("h")
  wait(1s)
  expect tab.count(css(".hint")) == 0 and tab.is_visible("Heaven wins")
}

test "a hint that's overtaken by a move never shows" {
  tab = open_duel()
  click_cells(tab, "h3 f5 g4 h4 f5")
  tab.press("h")
  click_cells(tab, "e5")
  wait(1s)
  expect tab.count(css(".halo, .hint")) == 0
}

test "a hint that's overtaken by Undo never shows" {
  tab = open_duel()
  click_cells(tab, "h3 f5 g4 h4")
  tab.press("h")
  tab.press("u")
  wait(1s)
  expect tab.count(css(".halo, .hint")) == 0 and moves_made(tab) == 2
}

test "a hint that's overtaken by a choice of strength leaves that choice alone" {
  set_time_limit(120s)
  tab = open_tab("/")
  tab.click("Hint")
  tab.click("Send 5")
  wait(3s)
  expect tab.count(css(".hint")) == 0 and markers(tab) == "h3=5 h4=5 i2=5 i4=5"
  click_cells(tab, "h3")
  expect bodies(tab) == "h3=5 i3=7"
  tab.click("Hint")
  wait(1s)
  expect tab.count(css(".hint")) == 1
}

type Choice = cell(Text) | button(Text) | key(Text) | enter_on(Text)

fn choose(tab: BrowserTab, choice: Choice) {
  match choice {
    :cell(name) => click_cells(tab, name)
    :button(label) => tab.click(label)
    :key(key) => tab.press(key)
    :enter_on(label) => tab.press_in(label, "enter")
  }
}

// All that decides what the next click will do, and what the player is told of it.
fn orders(tab: BrowserTab) -> List<Text> {
  [cells_with(tab, ".halo"), markers(tab)]
    + tab.texts(css(".orders p, .orders [aria-pressed='true']"))
}

test "a hint never changes what's chosen after it was asked for, and another can be had at once" {
  set_time_limit(120s)
  tab = open_duel()
  click_cells(tab, "h3 f5 g4 h4")
  is_asked_again = each(false, true)
  choices: List<Choice> = [
    :cell("h3"), :cell("f5"), :cell("a1"), :enter_on("Monkey of 9 at h3"), :key("escape"),
    :button("Send 1"), :button("Send 2"), :button("Most"),
  ]
  for choice in choices {
    tab.press("escape")
    click_cells(tab, "f5")
    tab.click("Send 2")
    tab.click("Hint")
    choose(tab, choice)
    if is_asked_again {
      tab.click("Hint")
      wait(1s)
      expect tab.is_visible("Hint: 9 at h3 merges into f5, making 12.")
    } else {
      chosen = orders(tab)
      wait(1s)
      expect orders(tab) == chosen and tab.count(css(".hint")) == 0
    }
  }
}

test "a hint still comes after a click or a key that had no piece to put down" {
  tab = open_duel()
  click_cells(tab, "h3 f5 g4 h4")
  tab.click("Hint")
  choose(tab, each(Choice.cell("a1"), Choice.key("escape")))
  wait(1s)
  expect cells_with(tab, ".hint") == "f5"
}
