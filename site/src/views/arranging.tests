import json
import test_tabs { BrowserTab, css, open_tab, role, wait }
import ../acting { arrange, click_all, click_cells, open_duel, open_trial, put }
import ../reading {
  banner, bodies, cells_with, chosen, figures, guards, moves_made, ring_guards, story,
}
import ../rules/hex
import ../rules/samples { ring_with }

with test_tabs

fn expect_refusal(tab: BrowserTab, sentence: Str) {
  expect tab.texts(css(".banner p")) == [sentence] and tab.is_disabled("Begin")
}

test "Begin is disabled for the first reason that applies, with its true figure or cell" {
  tab = open_tab("/")
  arrange(tab)
  expect tab.is_enabled("Begin") and figures(tab) == ["12", "12"]
  put(tab, "Erase", "c3")
  expect_refusal(tab, "Heaven needs 12 guards, and has 11.")
  put(tab, "Guard", "e5")
  expect_refusal(tab, "No guard may stand in the garden.")
  put(tab, "Erase", "e5")
  put(tab, "Guard", "b2")
  put(tab, "1", "a1")
  expect_refusal(tab, "The Monkey King needs 8 to 12 strength, and has 13.")
  put(tab, "6", "i3")
  expect_refusal(tab, "The Monkey King needs 8 to 12 strength, and has 7.")
  put(tab, "7", "i3")
  expect_refusal(tab, "The body at a1 is surrounded.")
  expect cells_with(tab, ".fault") == "a1" and figures(tab) == ["12", "8"]
  put(tab, "Erase", "a1 i3")
  put(tab, "8", "e5")
  expect_refusal(tab, "The Monkey King has already won.")
  put(tab, "7", "e5")
  put(tab, "1", "i3")
  expect tab.is_enabled("Begin") and tab.count(css(".refusal, .fault")) == 0
  expect bodies(tab) == "e5=7 i3=1"
  tab.click("Clear")
  expect_refusal(tab, "Heaven needs 12 guards, and has 0.")
  expect (bodies(tab), guards(tab), figures(tab)) == ("", "", ["0", "0"])
}

test "every cell can be filled" {
  set_time_limit(120s)
  tab = open_tab("/")
  arrange(tab)
  (tool, counts) = each(("Guard", "61 0"), ("12", "0 732"))
  put(tab, tool, hex.cells.map(cell => hex.name(cell)).join(" "))
  expect figures(tab).join(" ") == counts and tab.is_disabled("Begin")
}

test "arranging starts from the dialog's formation and odds, and can change the odds" {
  tab = open_tab("/")
  click_all(tab, ["New duel", "Play with a friend", "The Pincer"])
  tab.type("Incense", "9")
  tab.click("Arrange")
  expect bodies(tab) == "a3=6 i3=6" and chosen(tab) == "No formation, 9, Heaven"
  tab.type("Incense", "3")
  click_all(tab, ["The Monkey King once", "Begin"])
  expect tab.is_visible("The Monkey King to move") and figures(tab)[2] == "3 moves left"
  click_cells(tab, "a3 b4")
  expect tab.is_visible("Heaven to move")
}

test "at each level, Heaven opens with the only marches that stop an arranged merge" {
  set_time_limit(120s)
  (level, commander) =
    each(("Easy", "Mighty Spirit"), ("Fair", "Prince Nezha"), ("Hard", "Erlang Shen"))
  tab = open_tab("/")
  arrange(tab, choices: [level])
  for (tool, cell) in [("Erase", "e7"), ("Guard", "c6"), ("2", "e4"), ("6", "e9"), ("4", "i3")] {
    put(tab, tool, cell)
  }

  click_all(tab, ["Heaven", "Begin"])
  expect banner(tab) == "{commander} is thinking…: The Monkey King threatens to win at e4!"
  wait(5s)
  expect story(tab) is ["A guard marches from d6 to e7." | "A guard marches from f6 to e7."]
  expect tab.is_visible("Your move") and tab.is_disabled("Undo")
}

test "if Heaven opens and no guard can march, the Monkey King moves" {
  tab = open_tab("/")
  arrange(tab, choices: ["Play with a friend"])
  tab.click("Clear")
  put(tab, "Guard", "a1 a2 a3 a4 a5 b1 b2 b3 b4 b5 b6 c4")
  put(tab, "2", "c1 c2 c3 c5 c6 c7")
  click_all(tab, ["Heaven", "Begin"])
  expect tab.is_visible("The Monkey King to move") and figures(tab)[2] == "20 moves left"
  expect not banner(tab).contains("slow to wake")
  click_cells(tab, "c1 d1")
  expect tab.is_visible("Heaven to move") and figures(tab)[2] == "19 moves left"
}

test "the duel and its Redo wait, through any key, for Cancel or a reload" {
  tab = open_duel()
  click_cells(tab, "h3 f5")
  tab.click("Undo")
  saved = tab.stored(:local, "duel")
  arrange(tab)
  expect tab.is_visible("Beginning will replace your unfinished duel.")
  expect tab.is_disabled("New duel") and tab.is_disabled("Learn by trials")
  tab.click("Clear")
  for key in ["u", "r", "h"] {
    tab.press(key)
    wait(1s)
    expect tab.stored(:local, "duel") == saved and bodies(tab) == ""
  }

  if each(true, false) { tab.click("Cancel") } else { tab.reload() }
  expect bodies(tab) == "h3=12" and tab.count(css(".hint, .tools")) == 0
  tab.click("Redo")
  expect bodies(tab) == "f5=3 h3=9"
}

test "the computer makes no move while the player arranges, and then goes on" {
  tab = open_duel(seat: "Watch")
  wait(each(300ms, 705ms, 2s))
  (made, saved) = (moves_made(tab), tab.stored(:local, "duel"))
  arrange(tab)
  expect not tab.is_visible("Beginning will replace your unfinished duel.")
  wait(5s)
  expect tab.stored(:local, "duel") == saved
  tab.click("Cancel")
  expect moves_made(tab) == made
  wait(1s)
  expect moves_made(tab) == made + 1
}

test "Cancel gives back the piece that was picked and its hint, and doesn't replay the last move" {
  tab = open_duel()
  click_cells(tab, "h3 f5 g4 h4")
  tab.click("Hint")
  wait(1s)
  shown = tab.screen()
  expect tab.count(css(".sliding")) == 1
  arrange(tab)
  click_cells(tab, "h3 f5 a1")
  for key in ["escape", "u"] { tab.press(key) }
  click_all(tab, ["Rules", "Got it", "Cancel"])
  expect tab.screen() == shown and tab.count(css(".sliding")) == 0
  expect (cells_with(tab, ".halo"), cells_with(tab, ".hint")) == ("h3", "f5")
}

test "a hint that's on its way is dropped" {
  tab = open_duel()
  click_cells(tab, "h3 f5 g4 h4")
  tab.click("Hint")
  arrange(tab)
  wait(each(0s, 2s))
  tab.click("Cancel")
  wait(2s)
  expect tab.count(css(".hint")) == 0
  tab.click("Hint")
  wait(2s)
  expect tab.count(css(".hint")) == 1
}

test "a watched duel that was paused is still paused" {
  tab = open_duel(seat: "Watch")
  tab.click("Pause")
  arrange(tab)
  tab.click("Cancel")
  wait(2s)
  expect tab.is_visible("Paused") and moves_made(tab) == 0
}

test "a trial waits for Cancel, and is ended by Begin" {
  tab = open_duel()
  click_cells(tab, "h3")
  open_trial(tab, "Pluck a Hair")
  click_cells(tab, "h2 f4")
  arrange(tab)
  expect bodies(tab) == "i3=12" and tab.is_visible("Beginning will replace your unfinished duel.")
  wait(5s)
  if each(true, false) {
    tab.click("Cancel")
    expect tab.is_visible("Trial 4: Pluck a Hair") and moves_made(tab) == 1
    wait(2s)
    expect moves_made(tab) == 2
  } else {
    tab.click("Begin")
    expect tab.count(css(".lesson")) == 0 and tab.is_visible("The Monkey King to move")
  }
}

test "arranging in one tab saves nothing over the duel that another is playing" {
  tab = open_duel()
  click_cells(tab, "h3 f5")
  tab.click("Undo")
  arrange(tab)
  other = open_duel()
  click_cells(other, "i2")
  click_cells(tab, "a1")
  for key in ["u", "r"] { tab.press(key) }
  tab.click("Cancel")
  expect bodies(tab) == "h3=12" and bodies(open_tab("/")) == "i2=12"
}

test "a duel can be chosen, arranged and begun from the keyboard alone" {
  set_time_limit(120s)
  tab = open_tab("/")
  tab.resize(1280, 800)
  tab.focus("New duel")
  tab.press("enter")
  tab_to(tab, "The Pincer")
  tab.press("space")
  tab_to(tab, "Incense")
  tab.press("left")
  tab_to(tab, "Arrange")
  tab.press("enter")
  expect tab.is_focused("Guard")

  tab_to(tab, "Body of 2")
  tab.press("enter")
  tab_to(tab, "Monkey of 6 at i3", key: "shift+tab")
  for key in ["enter", "right", "space"] { tab.press(key) }
  tab_to(tab, "Begin")
  tab.press("enter")
  expect bodies(tab) == "a3=6 i3=2 i4=2" and figures(tab)[2] == "19 moves left"
  expect tab.is_focused("New duel")
}

fn tab_to(tab: BrowserTab, label: Str, key: Str = "tab") {
  for _ in 0..30 {
    if tab.is_focused(label) { return }
    tab.press(key)
  }

  panic("the Tab key never got there")
}

test "the dialog and the arranging fit a phone, and the board holds still under a finger" {
  set_time_limit(120s)
  tab = open_tab("/")
  tab.resize(each(390, 340), 700)
  arrange(tab)
  click_all(tab, ["Begin", "New duel"])
  expect not tab.overflows_horizontally(css("dialog"))
    and not tab.overflows_horizontally(css(".halves"))
  begin = tab.bounding_box("Begin")
  expect begin.y + begin.height <= 700.0
  tab.click("Arrange")
  board = tab.bounding_box(css(".stage"))
  for (tool, cell) in [("1", "a1"), ("Erase", "c3"), ("Guard", "e5")] {
    put(tab, tool, cell)
    expect not tab.overflows_horizontally(css("html")) and tab.bounding_box(css(".stage")) == board
  }
}

// Arranges a duel that starts with 4 captured, and that Heaven can win at once.
fn begin_short_handed(tab: BrowserTab) {
  arrange(tab, choices: ["Play with a friend", "The Ring"])
  put(tab, "7", "i3")
  put(tab, "1", "a1")
  click_all(tab, ["Heaven", "Begin"])
}

fn offered(tab: BrowserTab) -> Text {
  tab.click("New duel")
  names = ["My own", "This duel's"].filter(name => tab.count(role(:button, name)) == 1)
  tab.click("Cancel")
  names.join(", ")
}

test "missing strength starts as captured, and My own outlasts other duels and reloads" {
  tab = open_tab("/")
  begin_short_handed(tab)
  expect figures(tab)[1] == "8 free, 4 captured"
  click_cells(tab, "c3 b2")
  expect tab.is_visible("Heaven wins") and figures(tab)[1] == "7 free, 5 captured"
  tab.reload()
  tab.click("Undo")
  expect figures(tab)[1] == "8 free, 4 captured" and tab.is_disabled("Undo")
  click_all(tab, ["Redo", "Play again", "New duel"])
  expect chosen(tab) == "My own, 20, Heaven"

  click_all(tab, ["The Pincer", "The Monkey King once", "Begin"])
  tab.reload()
  click_all(tab, ["New duel", "My own", "Begin"])
  expect bodies(tab) == "a1=1 i3=7" and tab.is_visible("Heaven to move")
  expect figures(tab)[2] == "20 moves left"
  expect offered(tab) == "My own" and offered(open_tab("/", browser: "another")) == ""
}

test "only an arrangement that's begun changes My own" {
  tab = open_tab("/")
  arrange(tab)
  tab.click("Cancel")
  expect offered(tab) == ""
  begin_short_handed(tab)
  arrange(tab)
  expect bodies(tab) == "a1=1 i3=7"
  put(tab, "2", "a1")
  if each(true, false) { tab.click("Cancel") } else { tab.reload() }
  click_all(tab, ["New duel", "The Monkey King once", "Begin", "New duel"])
  expect chosen(tab) == "My own, 20, The Monkey King once"
  tab.click("My own")
  expect chosen(tab) == "My own, 20, Heaven"
  tab.click("Begin")
  expect bodies(tab) == "a1=1 i3=7"
}

test "the dialog opens on this tab's arrangement, though another tab's is now My own" {
  (tab, other) = (open_tab("/"), open_tab("/"))
  begin_short_handed(tab)
  arrange(other)
  put(other, "9", "i3")
  other.click("Begin")
  expect (offered(tab), offered(other)) == ("My own, This duel's", "My own")
  tab.click("New duel")
  expect chosen(tab) == "This duel's, 20, Heaven"
  tab.click("Begin")
  expect bodies(tab) == "a1=1 i3=7"
  click_all(tab, ["New duel", "My own", "Begin"])
  expect bodies(tab) == "i3=9" and offered(tab) == "My own"
}

// The 61 pieces as they're saved.
fn as_saved(changes: Str) -> Text { json.encode(ring_with("i3=7 a1=1 {changes}")) }

test "a saved start that would be refused opens The Ring, and isn't offered as My own" {
  set_time_limit(120s)
  tab = open_tab("/")
  begin_short_handed(tab)
  click_cells(tab, "g4 h4 i3 i2")
  tab.click("Undo")
  kept = ["duel", "own"].map(key => (key, tab.stored(:local, key) else panic("it was saved")))
  pieces = as_saved("")
  alterations: List<(Text, Text)> = [
    (pieces, as_saved("c3=.")),
    (pieces, as_saved("i3=12")),
    (pieces, as_saved("a1=. e5=8 i3=4")),
    (pieces, as_saved("c3=. d4=G")),
    (pieces, as_saved("c3=. b2=G")),
    (pieces, pieces.replace(`"empty"]`, `"empty","empty"]`)),
    (`"incense":20`, `"incense":0`),
    (`"incense":20`, `"incense":21`),
  ]
  for (was, altered) in alterations {
    for (key, text) in kept { tab.store(:local, key, text.replace(was, altered)) }
    tab.reload()
    expect (bodies(tab), guards(tab)) == ("i3=12", ring_guards)
    expect figures(tab)[2] == "20 moves left" and banner(tab).contains("slow to wake")
    expect tab.is_disabled("Undo") and tab.is_disabled("Redo") and offered(tab) == ""
  }

  for (key, text) in kept { tab.store(:local, key, text) }
  tab.reload()
  expect bodies(tab) == "a1=1 i3=7" and tab.is_enabled("Redo") and offered(tab) == "My own"
}
