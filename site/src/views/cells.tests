import test_tabs { css, open_blank_tab }
import ../reading { click_cells, markers, open_duel }

with test_tabs

test "a push that Heaven could punish is marked, with an arrow the way it goes" {
  tab = open_duel()
  click_cells(tab, "h3")
  expect markers(tab, selector: ".exposed") == "g3"
  expect tab.attribute(css(".exposed > path"), "transform") == "rotate(240)"
  expect tab.attribute(css(".cell:has(.exposed)"), "data-tip")
    == "12 at h3 pushes into g3. Heaven could then capture."
}

test "a march is marked if it would open a winning merge, or would capture" {
  (clicks, selector, cell) = each(("h3 f5 g4", ".fatal", "h4"), ("i1 i3 h4 g3", ".capturing", "h2"))
  tab = open_duel()
  click_cells(tab, clicks)
  expect markers(tab, selector: selector) == cell
}

test "a merge that Heaven could punish is marked on a phone too" {
  tab = open_blank_tab()
  tab.add_touch_screen()
  tab.visit("/")
  click_cells(tab, "i5 i3")
  expect tab.is_visible("Merge into i5 (12)")
  expect tab.is_visible(css(".unions .caution"))
}
