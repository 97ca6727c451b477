import test_tabs { BrowserTab, becomes_true, css, open_tab, wait }
import ../acting { arrange, click_all, click_cells, open_duel, open_trial, put }
import ../reading {
  banner, bodies, bottom, chosen, figures, guards, markers, moves_made, ring_guards, story,
  watchtower_guards,
}

with test_tabs

fn warns(tab: BrowserTab) -> Bool {
  tab.click("New duel")
  is_shown = tab.is_visible("Beginning will replace your unfinished duel.")
  tab.click("Cancel")
  is_shown
}

test "the dialog warns of replacing a duel with something to undo or redo, and Cancel keeps it" {
  tab = open_tab("/")
  expect not warns(tab)
  click_cells(tab, "h3")
  expect warns(tab)
  open_trial(tab, "Fiery Eyes")
  expect warns(tab)
  click_all(tab, ["Back to the duel", "Undo"])
  expect warns(tab)
  tab.click("Redo")
  expect bodies(tab) == "h3=12"
  click_all(tab, ["New duel", "Begin"])
  expect bodies(tab) == "i3=12" and not warns(tab)
}

test "it doesn't warn of a duel that's over, until its ending is undone" {
  tab = open_duel()
  click_cells(tab, "h3 g3 g4 h3")
  expect not warns(tab)
  tab.click("Undo")
  expect warns(tab)
}

test "it doesn't warn of a duel in which only the computer has moved" {
  tab = open_duel(seat: each("Watch", "Command Heaven"))
  wait(2s)
  expect moves_made(tab) == 2 and not warns(tab)
  open_trial(tab, "Fiery Eyes")
  expect not warns(tab)
}

test "it goes by this tab's duel, and not by a trial or another tab's" {
  tab = open_duel()
  click_cells(open_tab("/"), "h3")
  open_trial(tab, "Pluck a Hair")
  click_cells(tab, "h2 f4")
  expect not warns(tab)
  tab.click("Back to the duel")
  click_cells(tab, "i2")
  open_trial(tab, "Fiery Eyes")
  click_cells(tab, "e9")
  tab.click("Merge into e5 (8)")
  expect warns(tab)
}

test "Heaven opens The Pincer, and Undo and Redo keep to that start across reloads" {
  tab = open_tab("/")
  click_all(tab, ["New duel", "Play with a friend", "The Pincer", "Begin"])
  expect (bodies(tab), guards(tab), figures(tab)[2]) == ("a3=6 i3=6", ring_guards, "20 moves left")
  expect banner(tab) == "Heaven to move: Heaven has to capture 5 hairs, or outlast the incense."
  click_cells(tab, "g4 h4 a3 b4")
  expect tab.is_visible("Heaven to move") and figures(tab)[2] == "19 moves left"
  tab.reload()
  click_all(tab, ["Undo", "Undo"])
  expect (bodies(tab), guards(tab), figures(tab)[2]) == ("a3=6 i3=6", ring_guards, "20 moves left")
  expect tab.is_visible("Heaven to move") and tab.is_disabled("Undo")
  tab.reload()
  click_all(tab, ["Redo", "Redo"])
  expect (bodies(tab), guards(tab)) == ("b4=6 i3=6", "c3 c4 c5 d3 d6 e3 e7 f3 f6 g3 g5 h4")
}

test "the odds are played by, kept by Play again and a reload, and reset by a formation" {
  tab = open_tab("/")
  click_all(tab, ["New duel", "Play with a friend", "The Watchtowers", "The Monkey King once"])
  tab.type("Incense", "2")
  tab.click("Begin")
  for _ in 0..2 {
    expect (bodies(tab), guards(tab), figures(tab)[2])
      == ("i3=12", watchtower_guards, "2 moves left")
    expect banner(tab).ends_with("The Monkey King needs one body of 8 among the peaches.")
    click_cells(tab, "h3")
    expect tab.is_visible("Heaven to move")
    click_cells(tab, "c4 b3 g3")
    expect banner(tab).starts_with("Heaven wins: The incense has burned out")
    tab.click("Play again")
  }

  if each(false, true) { tab.reload() }
  tab.click("New duel")
  expect chosen(tab) == "The Watchtowers, 2, The Monkey King once"
  tab.click("The Ring")
  expect chosen(tab) == "The Ring, 20, The Monkey King twice"
  tab.click("The Pincer")
  expect chosen(tab) == "The Pincer, 20, Heaven"
  tab.click("The Watchtowers")
  expect chosen(tab) == "The Watchtowers, 20, The Monkey King twice"
}

test "the dialog opens on this tab's duel, and not on a trial, another tab or what was canceled" {
  (tab, other) = (open_tab("/"), open_tab("/"))
  click_all(tab, ["New duel", "The Pincer", "The Monkey King once", "Begin"])
  click_all(tab, ["New duel", "The Watchtowers", "Cancel"])
  other.click("New duel")
  expect chosen(other) == "The Ring, 20, The Monkey King twice"
  other.click("Begin")
  open_trial(tab, "Fiery Eyes")
  tab.click("New duel")
  expect chosen(tab) == "The Pincer, 20, The Monkey King once"
}

test "each formation's picture has its guards and its bodies" {
  tab = open_tab("/")
  tab.click("New duel")
  expect tab.count(css(".formations button")) == 3 and tab.count(css(".post")) == 3 * 12
  expect tab.texts(css(".double")) == ["12", "6", "6", "12"]
}

test "the banner only promises two opening moves if there's incense for both" {
  (incense, is_promised) = each(("1", false), ("2", true))
  tab = open_tab("/")
  tab.click("New duel")
  tab.type("Incense", incense)
  tab.click("Begin")
  expect banner(tab).contains("opens with two moves") == is_promised
  click_cells(tab, "h3")
  expect tab.is_visible(if is_promised { "Your move" } else { "Heaven wins" })
}

test "the computer's opening march can't be undone, and a hint and the marks follow it" {
  set_time_limit(120s)
  tab = open_tab("/")
  click_all(tab, ["New duel", "The Pincer", "Begin"])
  expect tab.is_visible("Mighty Spirit is thinking…")
  wait(2s)
  tab.reload()
  expect moves_made(tab) == 1 and tab.is_visible("Your move") and tab.is_disabled("Undo")
  tab.click("Hint")
  wait(1s)
  expect tab.count(css(".hint")) == 1 and markers(tab) != ""
}

test "a duel can be watched to its end from each new formation" {
  set_time_limit(120s)
  tab = open_tab("/")
  click_all(tab, ["New duel", "Watch", each("The Pincer", "The Watchtowers"), "Begin"])
  expect becomes_true(60s, () => tab.has_text(css(".banner h2"), "wins"))
}

// The formations that the open dialog offers after the standard three.
fn extras(tab: BrowserTab) -> Text {
  count = tab.count(css(".formations button"))
  names = List.filled_by(count, i => tab.name_of(css(".formations button:nth-child({i + 1})")))
  expect names[..3] == ["The Ring", "The Pincer", "The Watchtowers"]
  names[3..].join(", ")
}

fn begin_from_here(tab: BrowserTab, choices: [Str] = []) {
  click_all(tab, ["New duel", "From here"])
  click_all(tab, choices)
  tab.click("Begin")
}

test "From here is offered after a move, and begins there without a second opening move" {
  tab = open_duel()
  tab.click("New duel")
  expect extras(tab) == ""
  tab.click("Cancel")
  click_cells(tab, "h3")
  tab.click("New duel")
  expect extras(tab) == "From here" and chosen(tab) == "The Ring, 20, The Monkey King twice"
  tab.click("From here")
  expect chosen(tab) == "From here, 19, The Monkey King once"
  tab.click("Begin")
  expect bodies(tab) == "h3=12" and tab.is_visible("Nobody has moved yet.")
  expect tab.is_disabled("Undo") and not banner(tab).contains("slow to wake")
  click_cells(tab, "f5")
  expect bodies(tab) == "f5=3 h3=9"
  expect tab.is_visible("Heaven to move") and figures(tab)[2] == "18 moves left"
}

test "what was captured stays captured, and a reload and Undo keep to the new start" {
  set_time_limit(120s)
  tab = open_duel()
  click_cells(tab, "i4")
  tab.click("Send 3")
  click_cells(tab, "i5 g5 h5")
  tab.click("New duel")
  tab.click("From here")
  expect tab.texts(css("[aria-label='From here'] .double")) == ["9"]
  expect tab.count(css("[aria-label='From here'] .post")) == 12
  tab.click("Begin")
  for _ in 0..2 {
    expect (bodies(tab), guards(tab)) == ("i4=9", "c3 c4 c5 d3 d6 e3 e7 f3 f6 g3 g4 h5")
    expect figures(tab)[1..] == ["9 free, 3 captured", "18 moves left"]
    expect tab.is_visible("The Monkey King to move") and tab.is_disabled("Undo")
    tab.click("New duel")
    expect extras(tab) == "This duel's" and chosen(tab) == "This duel's, 18, The Monkey King once"
    tab.click("Cancel")
    click_cells(tab, "h4")
    tab.reload()
    expect bodies(tab) == "h4=9"
    tab.click("Undo")
  }

  expect tab.stored(:local, "own") is none
}

test "at each level, the computer takes the Monkey King's win from here, and again on Play again" {
  set_time_limit(120s)
  tab = open_duel()
  click_cells(tab, "h3 f5 g4 h4")
  begin_from_here(tab, choices: ["Command Heaven", each("Easy", "Fair", "Hard")])
  for _ in 0..2 {
    expect moves_made(tab) == 0
    wait(5s)
    expect story(tab) == ["9 at h3 merges into f5, making 12."]
    expect tab.is_visible("The Monkey King wins")
    tab.click("Play again")
  }
}

test "at each level, the computer takes Heaven's win from here if the odds let it open" {
  set_time_limit(120s)
  (level, commander) =
    each(("Easy", "Mighty Spirit"), ("Fair", "Prince Nezha"), ("Hard", "Erlang Shen"))
  tab = open_duel()
  click_cells(tab, "h3 f5 g4 h4")
  begin_from_here(tab, choices: ["Be the Monkey King", level, "Heaven"])
  expect tab.is_visible("{commander} is thinking…")
  wait(5s)
  expect story(tab) is [
    "A guard marches from g3 to h2. Heaven captures 9 at h3!"
      | "A guard marches from h4 to i3. Heaven captures 9 at h3!",
  ]
  expect tab.is_visible("Heaven wins") and figures(tab)[1] == "3 free, 9 captured"
}

test "From here is the trial's position as the dialog found it, though Heaven has answered since" {
  tab = open_tab("/")
  open_trial(tab, "Pluck a Hair")
  posts = guards(tab)
  click_cells(tab, "h2 f4")
  tab.click("New duel")
  wait(5s)
  expect moves_made(tab) == 2 and guards(tab) != posts
  click_all(tab, ["Play with a friend", "From here", "Begin"])
  expect tab.count(css(".lesson")) == 0 and moves_made(tab) == 0
  expect (bodies(tab), guards(tab)) == ("e5=5 f4=3 h2=4", posts)
  expect tab.is_visible("Heaven to move") and figures(tab)[2] == "1 move left"
}

test "From here can still be begun if the computer ends the duel behind the dialog" {
  tab = open_tab("/")
  click_cells(tab, "h3 g3")
  click_all(tab, ["New duel", "From here"])
  wait(2s)
  expect tab.has_text(css(".banner h2"), "Heaven wins")
  click_all(tab, ["Command Heaven", "Begin"])
  wait(2s)
  expect bodies(tab) == "g3=12" and moves_made(tab) == 0 and tab.is_visible("Your move")
}

test "a duel that's begun from here while the computer thinks gets no stale move" {
  tab = open_tab("/")
  click_cells(tab, "h3 f5")
  wait(each(300ms, 705ms))
  begin_from_here(tab, choices: ["Command Heaven"])
  wait(5s)
  expect bodies(tab) == "f5=3 h3=9" and moves_made(tab) == 0
}

test "From here isn't offered if the chronicle that was showing had no line in it" {
  tab = open_duel(seat: "Watch")
  tab.click("New duel")
  wait(2s)
  expect moves_made(tab) > 0 and extras(tab) == ""
  click_all(tab, ["Cancel", "New duel"])
  expect extras(tab) == "From here"
  tab.click("Cancel")
  open_trial(tab, "Fiery Eyes")
  tab.click("New duel")
  expect extras(tab) == ""
}

test "From here isn't offered after any ending, until that's undone" {
  set_time_limit(120s)
  (incense, clicks, ending) = each(
    ("20", "h3 g3 g4 h3", "Too many doubles"),
    ("2", "h3 h4", "The incense has burned out"),
    ("20", "h3 f5 g4 h4 h3", "He eats the peaches"),
  )
  tab = open_tab("/")
  click_all(tab, ["New duel", "Play with a friend"])
  tab.type("Incense", incense)
  tab.click("Begin")
  click_cells(tab, clicks)
  if tab.count(css(".unions button")) > 0 { tab.click("Merge into f5 (12)") }
  expect banner(tab).contains(ending)
  tab.click("New duel")
  expect extras(tab) == ""
  click_all(tab, ["Cancel", "Undo", "New duel"])
  expect extras(tab) == "From here"
}

test "arranging From here leaves the duel, its Redo and the save alone, until it's My own" {
  tab = open_duel()
  click_cells(tab, "h3 f5 c3 b2")
  tab.click("Undo")
  saved = tab.stored(:local, "duel")
  click_all(tab, ["New duel", "From here", "Cancel"])
  arrange(tab, choices: ["From here"])
  expect (bodies(tab), guards(tab)) == ("f5=3 h3=9", ring_guards)
  expect chosen(tab) == "No formation, 18, Heaven"
  put(tab, "Erase", "c3")
  tab.click("Cancel")
  expect tab.stored(:local, "duel") == saved and tab.stored(:local, "own") is none
  tab.click("Redo")
  expect guards(tab) == "b2 c4 c5 d3 d6 e3 e7 f3 f6 g3 g4 g5"

  tab.click("Undo")
  arrange(tab, choices: ["From here"])
  click_all(tab, ["Begin", "New duel"])
  expect extras(tab) == "My own" and chosen(tab) == "My own, 18, Heaven"
  click_all(tab, ["The Ring", "Begin", "New duel", "My own", "Begin"])
  expect (bodies(tab), guards(tab)) == ("f5=3 h3=9", ring_guards)
}

test "choosing and arranging From here saves nothing over another tab's duel" {
  tab = open_duel()
  click_cells(tab, "h3")
  click_cells(open_duel(), "i2")
  arrange(tab, choices: ["From here"])
  expect bodies(tab) == "h3=12"
  tab.click("Cancel")
  expect bodies(open_tab("/")) == "i2=12"
}

// The dialog is open on all six formations, and the last two have the same pieces.
fn open_all_six() -> BrowserTab {
  tab = open_tab("/")
  arrange(tab, choices: ["Play with a friend"])
  put(tab, "9", "i3")
  tab.click("Begin")
  click_cells(tab, "h3")
  begin_from_here(tab)
  click_cells(tab, "h4 c3 b2 h3 b2 c3")
  tab.click("New duel")
  expect extras(tab) == "My own, This duel's, From here"
  tab
}

test "just one of the six formations shows as chosen, and My own is as it was" {
  tab = open_all_six()
  expect chosen(tab) == "This duel's, 19, The Monkey King once"
  tab.click("From here")
  expect chosen(tab) == "From here, 17, The Monkey King once"
  tab.type("Incense", "19")
  expect chosen(tab) == "From here, 19, The Monkey King once"
  tab.click("This duel's")
  expect chosen(tab) == "This duel's, 19, The Monkey King once"
  tab.click("My own")
  expect chosen(tab) == "My own, 20, The Monkey King twice"
  tab.click("Begin")
  expect bodies(tab) == "i3=9"
}

test "a start from here is This duel's even with The Ring's pieces, but not with My own's" {
  (first, name) = each(("Begin", "This duel's"), ("Arrange", "My own"))
  tab = open_tab("/")
  click_all(tab, ["New duel", "Play with a friend", first])
  if first == "Arrange" { tab.click("Begin") }
  click_cells(tab, "h3 i3")
  own = tab.stored(:local, "own")
  click_all(tab, ["New duel", "From here"])
  expect chosen(tab) == "From here, 18, Heaven"
  click_all(tab, ["Begin", "New duel"])
  expect extras(tab) == name and chosen(tab) == "{name}, 18, Heaven"
  expect tab.stored(:local, "own") == own
}

// The sign is always drawn, so this asks whether it's in the dialog and wholly clear of its lid.
fn says_more(tab: BrowserTab) -> Bool {
  edge = bottom(tab, css(".more"))
  edge <= bottom(tab, css("dialog")) and edge <= tab.bounding_box(css(".lid")).y
}

fn expect_at_the_end(tab: BrowserTab, window_height: F64) {
  sign = tab.bounding_box(css(".more"))
  expect (sign.y - tab.bounding_box(css(".lid")).y).abs() <= 1.0
  expect bottom(tab, "Incense") <= sign.y and bottom(tab, "Begin") <= bottom(tab, css("dialog"))
  expect bottom(tab, css("dialog")) <= window_height
}

fn expect_three_to_a_row(tab: BrowserTab) {
  tiles = tab.bounding_boxes(css(".formations button"))
  expect tiles.size == 6 and tiles[0].y < tiles[3].y
  for i, tile in tiles {
    expect tile.y == tiles[i / 3 * 3].y and tile.x == tiles[i % 3].x
  }
}

test "all six formations and the warning fit 1280 by 800 without scrolling" {
  set_time_limit(120s)
  tab = open_all_six()
  tab.resize(1280, 800)
  expect tab.is_visible("Beginning will replace your unfinished duel.")
  for seat in ["Play with a friend", "Watch"] {
    tab.click(seat)
    expect_three_to_a_row(tab)
    expect_at_the_end(tab, 800.0)
    before = tab.bounding_box(css(".formations"))
    tab.scroll_by(css(".seats"), 0.0, 900.0)
    wait(1s)
    expect tab.bounding_box(css(".formations")) == before
  }
}

test "on a phone, either way up, the dialog says that there's more until its end is in sight" {
  set_time_limit(240s)
  tab = open_all_six()
  for (width, height, scroller) in [
    (390, 800, ".choices"), (340, 700, ".choices"), (800, 390, "dialog"),
  ] {
    tab.resize(width, height)
    expect_three_to_a_row(tab)
    expect says_more(tab) and not tab.overflows_horizontally(css(scroller))
    tab.scroll_by(css(".seats"), 0.0, 900.0)
    wait(1s)
    expect not says_more(tab)
    expect_at_the_end(tab, F64(height))
    click_all(tab, ["Cancel", "New duel"])
  }
}

test "the sign doesn't hide a control that the Tab key comes to" {
  set_time_limit(120s)
  tab = open_all_six()
  tab.resize(390, 800)
  tab.focus("From here")
  for label in ["The Monkey King twice", "The Monkey King once", "Heaven", "Incense"] {
    tab.press("tab")
    expect tab.is_focused(label) and bottom(tab, label) <= tab.bounding_box(css(".more")).y
  }
}
