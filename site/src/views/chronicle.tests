import test_tabs { BrowserTab, css, open_tab, wait }
import ../acting { click_cells, open_crowded_garden, open_duel }
import ../reading { bottom, figures }

with test_tabs

const line_height = 22.0

// How many lines of text the chronicle shows. None may be cut.
fn lines_shown(tab: BrowserTab) -> F64 {
  list = tab.bounding_box(css(".chronicle ol"))
  for entry in tab.bounding_boxes(css(".chronicle li")) {
    lines_above = (entry.y - list.y) / line_height
    expect lines_above == lines_above.round()
  }

  lines = list.height / line_height
  expect lines == lines.round()
  lines
}

test "the chronicle shows all twelve lines of a duel that's won" {
  set_time_limit(120s)
  tab = open_crowded_garden()
  tab.resize(1280, 800)
  tab.click("Gather all in sight (9)")
  expect figures(tab)[0] == "9 (8 needed)"
  expect lines_shown(tab) == 12.0 and bottom(tab, css(".chronicle li:last-child")) <= 800.0
}

test "a long chronicle fills the window with whole lines, and scrolls to the rest" {
  set_time_limit(120s)
  tab = open_duel()
  click_cells(tab, "i1 i3 h4 g3 h2 h3")
  for _ in 0..6 { click_cells(tab, "c3 b2 h4 b2 c3 h3") }
  for height in [720, 790, 800, 811, 1000] {
    tab.resize(1280, height)
    expect lines_shown(tab) >= 3.0

    // The page's own margin is 15 pixels.
    spare = F64(height) - bottom(tab, css(".chronicle ol"))
    expect 0.0 <= spare < 15.0 + line_height
  }

  tab.scroll_by(css(".chronicle ol"), 0.0, 2000.0)
  expect bottom(tab, css(".chronicle li:last-child")) == bottom(tab, css(".chronicle ol"))

  // On a phone it's the page that scrolls. The entry with a capture takes two lines.
  tab.resize(390, 800)
  expect lines_shown(tab) == 29.0
}

test "the chronicle fits below what the computer saw" {
  set_time_limit(120s)
  tab = open_tab("/")
  tab.resize(1280, 800)
  click_cells(tab, "h3 f5")
  wait(2s)
  expect tab.is_visible(css(".thoughts"))
  expect lines_shown(tab) == 3.0 and bottom(tab, css(".chronicle ol")) <= 800.0
}
