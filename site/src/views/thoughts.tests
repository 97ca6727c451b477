import test_tabs { BrowserTab, css, open_tab, wait }
import ../acting { click_all, click_cells, open_trial }

with test_tabs

fn thoughts(tab: BrowserTab) -> Text { tab.texts(css(".thoughts h2, .thoughts p")).join(": ") }

test "the Monkey King says when he's sure to win or to lose, and Try again clears the note" {
  tab = open_tab("/")
  open_trial(tab, "Bar the Gate")
  click_cells(tab, "g4 h4")
  wait(2s)
  expect thoughts(tab)
    == "What Great Sage saw: He daydreamed 1 future to choose among 66 moves. He can already taste the peaches."
  tab.click("Try again")
  expect thoughts(tab) == ""
  click_cells(tab, "c6 c5")
  wait(2s)
  expect thoughts(tab)
    == "What Great Sage saw: He daydreamed 1 future to choose among 64 moves. He sees no way out."
  expect tab.is_visible("Heaven wins")
}

test "Heaven says when no march would have let the doubles win" {
  tab = open_tab("/")
  click_all(tab, ["New duel", "Be the Monkey King", "Easy", "The Pincer", "Begin"])
  wait(2s)
  expect thoughts(tab)
    == "What Mighty Spirit saw: He weighed 30 positions, line by line. No march would have let the doubles win next turn."
}

test "Heaven says how many marches would have opened a winning merge, and makes none of them" {
  tab = open_tab("/")
  click_cells(tab, "h3 f5")
  wait(2s)

  // The body at h3 blocks two of the ring's 30 marches. Of the rest, g4 to h4 opens his view.
  expect tab.has_text(
    css(".thoughts"),
    "28 positions, line by line. Of his 28 marches, 1 would have let the doubles win",
  )
  expect tab.count(css(".decisive")) == 0
}

test "Heaven says when no march could stop the doubles" {
  tab = open_tab("/")
  open_trial(tab, "Pluck a Hair")
  click_cells(tab, "h2")
  tab.click("Send 3")
  click_cells(tab, "f4")
  wait(2s)
  expect thoughts(tab).starts_with("What Erlang Shen saw: ")
  expect thoughts(tab).ends_with("No march could stop the doubles from winning.")
}
