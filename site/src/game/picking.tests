import test_tabs { css }
import ../acting { click_cells, open_duel }
import ../reading { bodies, cells_with, markers }

with test_tabs

test "a numbered cell gets that much strength" {
  tab = open_duel()
  click_cells(tab, "i5")
  expect bodies(tab) == "i3=9 i5=3"
  expect markers(tab) == ""
}

test "a portion is used for one move, and is forgotten when another body is picked" {
  tab = open_duel()
  tab.click("Send 5")
  expect tab.is_visible("Pick a cell for a double of 5. That leaves 7.")
  click_cells(tab, "h3 i3")
  expect bodies(tab) == "h3=5 i3=7"
  expect markers(tab) == "h4=7 i1=3 i2=7 i4=7 i5=3"
  tab.click("Send 6")
  click_cells(tab, "h3")
  expect tab.attribute("Most", "aria-pressed") == "true"
  expect tab.texts(css(".portions button")) == ["Most", "1", "2", "3", "4"]
}

test "a click that's out of reach moves nothing" {
  tab = open_duel()
  click_cells(tab, "e5 g3 a1")
  expect bodies(tab) == "i3=12"
}

test "clicking another double picks it, and only a button or a tag merges them" {
  tab = open_duel()
  click_cells(tab, "i5 i3 i5")
  expect bodies(tab) == "i3=9 i5=3"
  expect cells_with(tab, ".tag") == "i3=Merge 12"
  if each(true, false) { tab.click("Merge into i3 (12)") } else { tab.click(css(".tag")) }
  expect bodies(tab) == "i3=12"
}
