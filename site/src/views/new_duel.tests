import test_tabs { BrowserTab, becomes_true, css, open_tab, wait }
import ../reading {
  banner, bodies, click_all, click_cells, figures, guards, markers, moves_made, open_duel,
}
import ./lessons { open_trial }

with test_tabs

fn warns(tab: BrowserTab) -> Bool {
  tab.click("New duel")
  is_shown = tab.is_visible("Beginning will replace your unfinished duel.")
  tab.click("Cancel")
  is_shown
}

test "the dialog warns of replacing a duel with something to undo or redo, and Cancel keeps it" {
  tab = open_tab("/")
  expect not warns(tab)
  click_cells(tab, "h3")
  expect warns(tab)
  open_trial(tab, "Fiery Eyes")
  expect warns(tab)
  for label in ["Back to the duel", "Undo"] { tab.click(label) }
  expect warns(tab)
  tab.click("Redo")
  expect bodies(tab) == "h3=12"
  for label in ["New duel", "Begin"] { tab.click(label) }
  expect bodies(tab) == "i3=12" and not warns(tab)
}

test "it doesn't warn of a duel that's over, until its ending is undone" {
  tab = open_duel()
  click_cells(tab, "h3 g3 g4 h3")
  expect not warns(tab)
  tab.click("Undo")
  expect warns(tab)
}

test "it doesn't warn of a duel in which only the computer has moved" {
  tab = open_duel(seat: each("Watch", "Command Heaven"))
  wait(2s)
  expect moves_made(tab) == 2 and not warns(tab)
  open_trial(tab, "Fiery Eyes")
  expect not warns(tab)
}

test "it goes by this tab's duel, and not by a trial or another tab's" {
  tab = open_duel()
  click_cells(open_tab("/"), "h3")
  open_trial(tab, "Pluck a Hair")
  click_cells(tab, "h2 f4")
  expect not warns(tab)
  tab.click("Back to the duel")
  click_cells(tab, "i2")
  open_trial(tab, "Fiery Eyes")
  click_cells(tab, "e9")
  tab.click("Merge into e5 (8)")
  expect warns(tab)
}

// The formation that's chosen, if the dialog is open, and the odds.
pub fn chosen(tab: BrowserTab) -> Text {
  formations = css(".formations [aria-pressed='true']")
  formation = if tab.count(formations) == 0 {
    none
  } else {
    tab.attribute(formations, "aria-label")
  }

  opener = tab.texts(css(".openers [aria-pressed='true']")).join(" and ")
  "{formation else "No formation"}, {tab.value("Incense")}, {opener}"
}

const ring = "c3 c4 c5 d3 d6 e3 e7 f3 f6 g3 g4 g5"
const watchtowers = "b1 b6 c4 d3 d6 e2 e8 f3 f6 g4 h1 h6"

test "Heaven opens The Pincer, and Undo and Redo keep to that start across reloads" {
  tab = open_tab("/")
  click_all(tab, ["New duel", "Play with a friend", "The Pincer", "Begin"])
  expect (bodies(tab), guards(tab), figures(tab)[2]) == ("a3=6 i3=6", ring, "20 moves left")
  expect banner(tab) == "Heaven to move: Heaven has to capture 5 hairs, or outlast the incense."
  click_cells(tab, "g4 h4 a3 b4")
  expect tab.is_visible("Heaven to move") and figures(tab)[2] == "19 moves left"
  tab.reload()
  click_all(tab, ["Undo", "Undo"])
  expect (bodies(tab), guards(tab), figures(tab)[2]) == ("a3=6 i3=6", ring, "20 moves left")
  expect tab.is_visible("Heaven to move") and tab.is_disabled("Undo")
  tab.reload()
  click_all(tab, ["Redo", "Redo"])
  expect (bodies(tab), guards(tab)) == ("b4=6 i3=6", "c3 c4 c5 d3 d6 e3 e7 f3 f6 g3 g5 h4")
}

test "the odds are played by, kept by Play again and a reload, and reset by a formation" {
  tab = open_tab("/")
  click_all(tab, ["New duel", "Play with a friend", "The Watchtowers", "The Monkey King once"])
  tab.type("Incense", "2")
  tab.click("Begin")
  for _ in 0..2 {
    expect (bodies(tab), guards(tab), figures(tab)[2]) == ("i3=12", watchtowers, "2 moves left")
    expect banner(tab).ends_with("The Monkey King needs one body of 8 among the peaches.")
    click_cells(tab, "h3")
    expect tab.is_visible("Heaven to move")
    click_cells(tab, "c4 b3 g3")
    expect banner(tab).starts_with("Heaven wins: The incense has burned out")
    tab.click("Play again")
  }

  if each(false, true) { tab.reload() }
  tab.click("New duel")
  expect chosen(tab) == "The Watchtowers, 2, The Monkey King once"
  tab.click("The Ring")
  expect chosen(tab) == "The Ring, 20, The Monkey King twice"
  tab.click("The Pincer")
  expect chosen(tab) == "The Pincer, 20, Heaven"
  tab.click("The Watchtowers")
  expect chosen(tab) == "The Watchtowers, 20, The Monkey King twice"
}

test "the dialog opens on this tab's duel, and not on a trial, another tab or what was canceled" {
  (tab, other) = (open_tab("/"), open_tab("/"))
  click_all(tab, ["New duel", "The Pincer", "The Monkey King once", "Begin"])
  click_all(tab, ["New duel", "The Watchtowers", "Cancel"])
  other.click("New duel")
  expect chosen(other) == "The Ring, 20, The Monkey King twice"
  other.click("Begin")
  open_trial(tab, "Fiery Eyes")
  tab.click("New duel")
  expect chosen(tab) == "The Pincer, 20, The Monkey King once"
}

test "each formation's picture has its guards and its bodies" {
  tab = open_tab("/")
  tab.click("New duel")
  expect tab.count(css(".formations button")) == 3 and tab.count(css(".post")) == 3 * 12
  expect tab.texts(css(".double")) == ["12", "6", "6", "12"]
}

test "the banner only promises two opening moves if there's incense for both" {
  (incense, is_promised) = each(("1", false), ("2", true))
  tab = open_tab("/")
  tab.click("New duel")
  tab.type("Incense", incense)
  tab.click("Begin")
  expect banner(tab).contains("opens with two moves") == is_promised
  click_cells(tab, "h3")
  expect tab.is_visible(if is_promised { "Your move" } else { "Heaven wins" })
}

test "the computer's opening march can't be undone, and a hint and the marks follow it" {
  set_time_limit(120s)
  tab = open_tab("/")
  click_all(tab, ["New duel", "The Pincer", "Begin"])
  expect tab.is_visible("Mighty Spirit is thinking…")
  wait(2s)
  tab.reload()
  expect moves_made(tab) == 1 and tab.is_visible("Your move") and tab.is_disabled("Undo")
  tab.click("Hint")
  wait(1s)
  expect tab.count(css(".hint")) == 1 and markers(tab) != ""
}

test "a duel can be watched to its end from each new formation" {
  set_time_limit(120s)
  tab = open_tab("/")
  click_all(tab, ["New duel", "Watch", each("The Pincer", "The Watchtowers"), "Begin"])
  expect becomes_true(60s, () => tab.has_text(css(".banner h2"), "wins"))
}

test "a computer's move in one tab isn't saved over a duel that only differs in its start" {
  watched = open_duel(seat: "Watch")
  tab = open_tab("/")
  click_all(tab, ["New duel", "Watch", "The Watchtowers", "Begin", "Pause"])
  wait(2s)
  tab.reload()
  expect moves_made(watched) > 0 and moves_made(tab) == 0 and guards(tab) == watchtowers
}
