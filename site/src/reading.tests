// Helpers for page tests, which read the page back as a person would see it. Those that act on it
// are in acting.tests.
import test_tabs { BrowserTab, css }
import ./rules/board { Board }
import ./rules/hex

// What `guards` gives for the formations. The Pincer's are The Ring's.
pub const ring_guards = "c3 c4 c5 d3 d6 e3 e7 f3 f6 g3 g4 g5"
pub const watchtower_guards = "b1 b6 c4 d3 d6 e2 e8 f3 f6 g4 h1 h6"

pub fn banner(tab: BrowserTab) -> Text { tab.texts(css(".banner h2, .banner p")).join(": ") }
pub fn figures(tab: BrowserTab) -> List<Text> { tab.texts(css(".figure")) }
pub fn moves_made(tab: BrowserTab) -> Int { tab.count(css(".chronicle li")) }

// The chronicle's lines, newest first.
pub fn story(tab: BrowserTab) -> List<Text> { tab.texts(css(".chronicle li")) }

// The formation that's chosen, if the dialog is open, and the odds.
pub fn chosen(tab: BrowserTab) -> Text {
  formations = css(".formations [aria-pressed='true']")
  expect tab.count(formations) <= 1
  formation = if tab.count(formations) == 0 {
    none
  } else {
    tab.attribute(formations, "aria-label")
  }

  opener = tab.texts(css(".openers [aria-pressed='true']")).join(" and ")
  "{formation else "No formation"}, {tab.value("Incense")}, {opener}"
}

// The numbers of the trials that are marked as passed. This opens their list to see.
pub fn passed_trials(tab: BrowserTab) -> List<Text> {
  tab.click("Learn by trials")
  numerals = tab.texts(css("button:has(.passed) .numeral"))
  tab.click("Close")
  numerals
}

pub fn bottom(tab: BrowserTab, target: Str) -> F64 {
  box = tab.bounding_box(target)
  box.y + box.height
}

// The rows are 62 apart, and each is centered, with its cells 72 apart.
fn drawn_at(name: Str) -> Text {
  row = Int(name[0]) - Int('e')
  width = 9 - row.abs()
  column = Int(name[1]) - Int('1')
  "[transform='translate({72 * column - 36 * (width - 1)} {62 * row})']"
}

fn cell_names() -> List<Text> { hex.cells.map(cell => hex.name(cell)) }

// Lists the cells where something that matches is drawn, each with the text that it shows.
fn survey(tab: BrowserTab, outer: Str, inner: Str) -> Text {
  var found = List<Text>()
  for name in cell_names() {
    for text in tab.texts(css("{outer}{drawn_at(name)} {inner}")) {
      found.push(if text.is_empty() { name } else { "{name}={text}" })
    }
  }

  found.join(" ")
}

pub fn cells_with(tab: BrowserTab, selector: Str) -> Text { survey(tab, selector, "") }
pub fn bodies(tab: BrowserTab) -> Text { cells_with(tab, ".body") }
pub fn guards(tab: BrowserTab) -> Text { cells_with(tab, ".guard") }

pub fn markers(tab: BrowserTab, selector: Str = ".marker") -> Text {
  survey(tab, ".cell", selector)
}

// This only looks where the pieces should be, and counts the rest, so it's quick enough to repeat.
pub fn expect_board(tab: BrowserTab, board: Board) {
  expect tab.count(css(".body")) == board.bodies().size and tab.count(css(".guard")) == 12
  for cell in board.bodies() {
    expect tab.texts(css(".body{drawn_at(hex.name(cell))}")) == ["{board.strength(cell)}"]
  }

  posts = board.guards().map(cell => ".guard{drawn_at(hex.name(cell))}")
  expect tab.count(css(posts.join(", "))) == 12
}
