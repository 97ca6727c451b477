import test_tabs { css, open_tab }
import ./acting { click_all, click_cells, open_duel }
import ./reading { bodies, figures, guards, markers, ring_guards, story }

with test_tabs

test "the page opens with the Monkey King below twelve guards, ready to move" {
  tab = open_tab("/")
  expect guards(tab) == ring_guards
  expect bodies(tab) == "i3=12"
  expect markers(tab) == "h3=12 h4=12 i1=3 i2=12 i4=12 i5=3"
  expect markers(tab, selector: ".part") == "i1=3 i5=3"
}

test "the first duel in README.md plays as it's shown" {
  tab = open_tab("/")
  click_all(tab, ["New duel", "Play with a friend", "The Ring", "Begin"])
  click_cells(tab, "h3 f5 g4 h4 h3")
  tab.click("Merge into f5 (12)")
  expect story(tab).reversed() == [
    "12 steps from i3 to h3.",
    "12 at h3 splits off 3 to f5.",
    "A guard marches from g4 to h4.",
    "9 at h3 merges into f5, making 12.",
  ]
  expect tab.is_visible("The Monkey King wins")
  click_all(tab, ["Undo", "Undo"])
  expect tab.is_visible("Heaven to move") and guards(tab) == ring_guards
}

test "the board can be played from the keyboard" {
  tab = open_duel()
  tab.focus("Monkey of 12 at i3")
  for key in ["down", "up", "enter", "up", "up", "right", "space"] { tab.press(key) }
  expect bodies(tab) == "f5=3 h3=9"
  expect tab.is_focused("Monkey of 3 at f5, in the garden")
}

test "the tally and the chronicle follow a duel with a capture in it" {
  tab = open_duel()
  expect figures(tab) == ["0 of 8", "12 free, 0 captured", "20 moves left"]
  expect tab.is_visible("Nobody has moved yet.")

  click_cells(tab, "i1 i3 h4 g3 h2")
  tab.click("Send 2")
  click_cells(tab, "f4 c3 b2 h4 e4")
  expect bodies(tab) == "e4=1 f4=2 h4=6"
  expect figures(tab) == ["2 of 8", "9 free, 3 captured", "16 moves left"]
  expect (tab.count(css(".ripe")), tab.count(css(".hair")), tab.count(css(".lost"))) == (2, 12, 3)
  expect tab.attribute(css(".stick"), "d") == "M20 14h240"
  expect story(tab) == [
    "7 at h4 splits off 1 to e4.",
    "A guard marches from c3 to b2.",
    "9 at h4 splits off 2 to f4.",
    "A guard marches from g3 to h2. Heaven captures 3 at i1!",
    "9 steps from i3 to h4.",
    "12 at i3 splits off 3 to i1.",
  ]
}

test "the rules open and close, and the duel's keys do nothing meanwhile" {
  tab = open_duel()
  click_cells(tab, "h3")
  tab.click("Rules")
  expect tab.texts(css(".rules strong"))
    == ["Leap.", "Split.", "Merge.", "Push.", "Surround.", "Win."]
  tab.press("u")
  if each(true, false) { tab.click("Got it") } else { tab.press("escape") }
  expect tab.count(css("dialog")) == 0 and bodies(tab) == "h3=12"
}

test "the page fits a small phone" {
  set_time_limit(120s)
  tab = open_tab("/")
  tab.resize(340, 700)
  expect not tab.overflows_horizontally(css("html"))
  tab.click("Rules")
  expect not tab.overflows_horizontally(css("dialog"))
}

test "the sound is off until it's asked for, and the duel goes on with it" {
  tab = open_duel()
  expect tab.attribute("Sound", "aria-pressed") == "false"
  tab.click("Sound")
  click_cells(tab, "h3 g3 g4 h3")
  expect tab.attribute("Sound", "aria-pressed") == "true" and tab.is_visible("Heaven wins")
}

test "random clicking never breaks the page or loses a guard" {
  set_time_limit(480s)
  tab = open_tab("/")
  tab.run_random_steps(60)

  // An arrangement can have any number, and a reload drops it.
  if tab.count(css(".tools")) > 0 { tab.reload() }
  expect tab.count(css(".guard")) == 12
}
