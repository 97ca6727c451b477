// Helpers for page tests, which act on the board and read it back as a person would see it.
import test_tabs { BrowserTab, css, open_tab }
import ./rules/board { Board }
import ./rules/hex { at }

pub fn open_duel(seat: Str = "Play with a friend") -> BrowserTab {
  tab = open_tab("/")
  for label in ["New duel", seat, "Begin"] { tab.click(label) }
  tab
}

pub fn click_all(tab: BrowserTab, labels: [Str]) {
  for label in labels { tab.click(label) }
}

pub fn banner(tab: BrowserTab) -> Text { tab.texts(css(".banner h2, .banner p")).join(": ") }
pub fn figures(tab: BrowserTab) -> List<Text> { tab.texts(css(".figure")) }
pub fn moves_made(tab: BrowserTab) -> Int { tab.count(css(".chronicle li")) }

// Clicks each of the named cells in turn.
pub fn click_cells(tab: BrowserTab, names: Str) {
  for name in names.words() { tab.click(css("#cell-{at(name)}")) }
}

// Doubles of 3 stand at e5, f4, f5 and h4, and the one at e5 is picked. It can gather 9 and win.
pub fn open_crowded_garden() -> BrowserTab {
  tab = open_duel()
  click_cells(tab, "h3 f5 c3 b2 h3 h4 b2 c3 h4 f4 c3 b2 f4 e5 b2 c3 h4 f4 c3 b2 e5")
  tab
}

// The rows are 62 apart, and each is centered, with its cells 72 apart.
fn drawn_at(name: Str) -> Text {
  row = Int(name[0]) - Int('e')
  width = 9 - row.abs()
  column = Int(name[1]) - Int('1')
  "[transform='translate({72 * column - 36 * (width - 1)} {62 * row})']"
}

fn cell_names() -> List<Text> { hex.cells.map(cell => hex.name(cell)) }

// Lists the cells where something that matches is drawn, each with the text that it shows.
fn survey(tab: BrowserTab, outer: Str, inner: Str) -> Text {
  var found = List<Text>()
  for name in cell_names() {
    for text in tab.texts(css("{outer}{drawn_at(name)} {inner}")) {
      found.push(if text.is_empty() { name } else { "{name}={text}" })
    }
  }

  found.join(" ")
}

pub fn cells_with(tab: BrowserTab, selector: Str) -> Text { survey(tab, selector, "") }
pub fn bodies(tab: BrowserTab) -> Text { cells_with(tab, ".body") }
pub fn guards(tab: BrowserTab) -> Text { cells_with(tab, ".guard") }

pub fn markers(tab: BrowserTab, selector: Str = ".marker") -> Text {
  survey(tab, ".cell", selector)
}

// This only looks where the pieces should be, and counts the rest, so it's quick enough to repeat.
pub fn expect_board(tab: BrowserTab, board: Board) {
  expect tab.count(css(".body")) == board.bodies().size and tab.count(css(".guard")) == 12
  for cell in board.bodies() {
    expect tab.texts(css(".body{drawn_at(hex.name(cell))}")) == ["{board.strength(cell)}"]
  }

  posts = board.guards().map(cell => ".guard{drawn_at(hex.name(cell))}")
  expect tab.count(css(posts.join(", "))) == 12
}
