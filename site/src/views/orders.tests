import test_tabs { BrowserTab, css }
import ../acting { click_cells, open_duel }
import ../reading { markers }

with test_tabs

fn shown_prompt(tab: BrowserTab) -> Text { tab.texts(css(".orders p")).join(" ") }

test "the prompt says what to pick next, for each side and each kind of piece" {
  tab = open_duel()
  expect shown_prompt(tab) == "Pick a numbered cell, or choose how much to send."
  expect tab.count(css(".portions button")) == 12
  tab.click("Send 1")
  click_cells(tab, "h3")
  expect shown_prompt(tab) == "Pick a monkey to move, split or merge."
  click_cells(tab, "h3")
  expect shown_prompt(tab) == "A single hair can't split, but it leaps three cells."
  expect tab.count(css(".portions button")) == 0
  click_cells(tab, "e6")
  expect shown_prompt(tab) == "Pick a guard to march."
  click_cells(tab, "c3")
  expect shown_prompt(tab) == "Pick a cell to march to."
}

test "a guard who's hemmed in has no marked cell, and the prompt says so" {
  tab = open_duel()
  click_cells(tab, "h3")
  tab.click("Send 3")
  click_cells(tab, "h4 g4")
  expect markers(tab) == "" and shown_prompt(tab) == "There's nowhere for that to go."
}
