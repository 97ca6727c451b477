// Helpers for page tests, which open the page and act on it as a person would. Those that read it
// back are in reading.tests.
import json
import test_tabs { BrowserTab, css, open_blank_tab, open_tab }
import ./play/session { Saved }
import ./rules/hex { at }

pub fn click_all(tab: BrowserTab, labels: [Str]) {
  for label in labels { tab.click(label) }
}

// Clicks each of the named cells in turn.
pub fn click_cells(tab: BrowserTab, names: Str) {
  for name in names.words() { tab.click(css("#cell-{at(name)}")) }
}

pub fn open_duel(seat: Str = "Play with a friend") -> BrowserTab {
  tab = open_tab("/")
  click_all(tab, ["New duel", seat, "Begin"])
  tab
}

// Doubles of 3 stand at e5, f4, f5 and h4, and the one at e5 is picked. It can gather 9 and win.
pub fn open_crowded_garden() -> BrowserTab {
  tab = open_duel()
  click_cells(tab, "h3 f5 c3 b2 h3 h4 b2 c3 h4 f4 c3 b2 f4 e5 b2 c3 h4 f4 c3 b2 e5")
  tab
}

pub fn open_touch_screen(width: Int, height: Int) -> BrowserTab {
  tab = open_blank_tab()
  tab.add_touch_screen()
  tab.resize(width, height)
  tab.visit("/")
  tab
}

// Opens the page in a browser that has this duel saved.
pub fn open_saved(saved: Saved) -> BrowserTab {
  tab = open_blank_tab()
  tab.store(:local, "duel", json.encode(saved))
  tab.visit("/")
  tab
}

pub fn open_trial(tab: BrowserTab, title: Str) {
  tab.click("Learn by trials")
  tab.click(css(".title", text: title))
}

// Makes these choices in the New duel dialog, and goes on to arrange.
pub fn arrange(tab: BrowserTab, choices: [Str] = []) {
  tab.click("New duel")
  click_all(tab, choices)
  tab.click("Arrange")
}

// Applies a tool to each of the named cells. A number is the tool for a body.
pub fn put(tab: BrowserTab, tool: Str, cells: Str) {
  tab.click(if tool.to_int() is none { tool } else { "Body of {tool}" })
  click_cells(tab, cells)
}
