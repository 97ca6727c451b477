import test_tabs
import ../acting { click_cells, open_duel }
import ../reading { figures }

with test_tabs

test "the tally counts up to the goal, and past it says what was needed" {
  (left_behind, figure) = each((5, "7 of 8"), (4, "8 of 8"), (3, "9 (8 needed)"))
  tab = open_duel()
  click_cells(tab, "h3 f5 c3 b2 h3")
  tab.click("Send {left_behind}")
  click_cells(tab, "i2 g4 h4 h3")
  tab.click("Merge into f5 ({12 - left_behind})")
  expect figures(tab)[0] == figure
}
