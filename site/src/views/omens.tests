import test_tabs { css }
import ../acting { click_cells, open_duel }
import ../reading { cells_with }

with test_tabs

test "a bar is drawn on each closed side" {
  tab = open_duel()
  expect tab.count(css(".noose path")) == 2
  click_cells(tab, "h3 h2")

  // The one guard, to the northeast, closes that side and the sides at 240 and 0 degrees.
  expect tab.count(css(".noose path")) == 3
  for angle in [240, 300, 0] {
    expect tab.count(css(".noose [transform='rotate({angle})']")) == 1
  }
}

test "the last move, a line of sight and a body in danger are all marked" {
  tab = open_duel()
  expect cells_with(tab, ".halo") == "i3" and cells_with(tab, ".peril") == ""
  click_cells(tab, "i5")
  expect cells_with(tab, ".trail") == "i3 i5"
  expect cells_with(tab, ".peril") == "i5" and tab.is_visible("One march could surround i5!")
  expect tab.attribute(css(".thread"), "d") == "M0 248L144 248"
  expect tab.count(css(".decisive")) == 0
}

test "the line of a winning merge lights up" {
  tab = open_duel()
  click_cells(tab, "h3 f5")
  expect tab.count(css(".thread")) == 0
  click_cells(tab, "g4 h4")
  expect tab.attribute(css(".decisive"), "d") == "M36 62L-36 186"
}
