import test_tabs { css }
import ../acting { click_cells, open_duel }
import ../reading { cells_with }

with test_tabs

test "a push slides the body and the whole row of guards" {
  tab = open_duel()
  click_cells(tab, "h3 g3")
  expect cells_with(tab, ".guard:has(.sliding)") == "d2 e3 f3"
  expect cells_with(tab, ".body:has(.sliding)") == "g3=12"
  expect tab.attribute(css(".body .sliding"), "style") == "--from-x: 36px; --from-y: 62px;"
}

test "a double is seen flying into the one that it merges with" {
  tab = open_duel()
  click_cells(tab, "i5 i5")
  tab.click("Merge into i3 (12)")
  expect cells_with(tab, ".absorbed") == "i3=3"
}

test "a captured body comes apart into as many hairs as it had strength" {
  tab = open_duel()
  click_cells(tab, "i1 i3 h4 g3 h2")
  expect cells_with(tab, ".captive") == "i1=3" and tab.count(css(".drifting")) == 3
  click_cells(tab, "h5")
  expect cells_with(tab, ".captive") == ""
}
