import test_tabs { css, open_tab, wait }
import ./acting { click_cells, open_duel }
import ./reading { banner, bodies, cells_with, moves_made }

with test_tabs

test "doubles gather into a win, after fair warning" {
  tab = open_duel()
  click_cells(tab, "h3 f5 c3 b2 h3 h4 b2 c3 h4 f4 c3 b2 f4 e5 b2 c3 h4 f4")
  expect banner(tab) == "Heaven to move: The Monkey King threatens to win at e5!"
  expect (tab.count(css(".thread")), tab.count(css(".decisive"))) == (3, 2)
  click_cells(tab, "c3 b2 e5")
  expect banner(tab) == "The Monkey King to move: The Monkey King can win now at e5!"
  tab.click("Gather all in sight (9)")
  expect bodies(tab) == "e5=9 h4=3"
  expect banner(tab) == "The Monkey King wins: He eats the peaches of immortality, every last one."
  expect cells_with(tab, ".feast") == "e5=9" and tab.count(css(".net")) == 0
  click_cells(tab, "b2 c3 h4 h3")
  expect moves_made(tab) == 12
}

test "a Monkey King who barges into the ring is surrounded, even by the easiest commander" {
  tab = open_tab("/")
  click_cells(tab, "h3 g3")
  wait(2s)
  expect bodies(tab) == "" and tab.count(css(".net path")) == 3 * 9
  expect banner(tab).starts_with("Heaven wins: Too many doubles are hairs again.")
}

test "Heaven wins when the twentieth move falls short" {
  tab = open_duel()
  click_cells(tab, "h3 h4")
  for _ in 0..9 { click_cells(tab, "c3 b2 h3 b2 c3 h4") }
  expect banner(tab).starts_with("Heaven wins: The incense has burned out")
}
