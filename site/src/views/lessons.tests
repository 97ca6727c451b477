import test_tabs { becomes_true, css, open_tab, wait }
import ../acting { click_all, click_cells, open_duel, open_trial }
import ../reading { banner, bodies, moves_made, passed_trials, story }

with test_tabs

test "a trial that's won is marked as passed, and leads to the next" {
  tab = open_tab("/")
  open_trial(tab, "Fiery Eyes")
  expect banner(tab) == "Your move: Win in 1 move."
  click_cells(tab, "e9")
  tab.click("Merge into e5 (8)")
  tab.click("Next trial")
  expect tab.is_visible("Trial 2: A Shake of the Body")
  tab.click("Learn by trials")
  expect tab.texts(css("button:has(.passed) .title")) == ["Fiery Eyes"]
}

test "a trial that's lost isn't passed, and can be tried again" {
  tab = open_tab("/")
  open_trial(tab, "Bar the Gate")
  expect banner(tab) == "Your move: Hold him off for 1 move."
  click_cells(tab, "g4 h4")
  wait(2s)
  expect tab.is_visible("The Monkey King wins") and not tab.is_visible("Next trial")
  tab.click("Try again")
  expect bodies(tab) == "a5=7 e5=1 i3=4"
  tab.click("Learn by trials")
  expect tab.count(css(".passed")) == 0
}

test "the duel waits while trials are played" {
  tab = open_duel()
  click_cells(tab, "h3 f5")
  open_trial(tab, "Fiery Eyes")
  open_trial(tab, "Pluck a Hair")
  click_cells(tab, "h2 f4")
  tab.click("Back to the duel")
  wait(2s)
  expect bodies(tab) == "f5=3 h3=9" and moves_made(tab) == 2 and tab.is_visible("Heaven to move")
}

test "a new duel ends a trial" {
  tab = open_tab("/")
  open_trial(tab, "Bar the Gate")
  click_all(tab, ["New duel", "Begin"])
  expect bodies(tab) == "i3=12" and tab.count(css(".lesson")) == 0 and tab.is_visible("Your move")
}

test "trials that are passed in two tabs at once are all kept, and so is the duel" {
  (first, second) = (open_tab("/"), open_tab("/"))
  click_cells(first, "h3")
  open_trial(first, "Bar the Gate")
  open_trial(second, "Nets Above, Snares Below")
  click_cells(first, "c6 c5")
  click_cells(second, "h2 g3")
  wait(2s)
  second.click("Back to the duel")
  second.reload()
  expect bodies(second) == "h3=12"
  expect passed_trials(second) == ["5", "6"]
}

test "following the hints wins a trial against the computer's defense" {
  tab = open_tab("/")
  open_trial(tab, "Pluck a Hair")
  tab.click("Hint")
  wait(1s)
  expect tab.attribute("Send 3", "aria-pressed") == "true"
  click_cells(tab, "f4")
  wait(3s)
  tab.click("Hint")
  wait(1s)
  tab.click(css(".unions .primary"))
  expect tab.is_visible("Next trial")
}

test "a hint comes from a search that's strong enough for the longest trial" {
  tab = open_tab("/")
  open_trial(tab, "The Iron Staff")
  tab.click("Hint")
  wait(1s)
  expect tab.is_visible("Hint: 6 at h1 pushes into g2.")
}

test "a trial has its own Redo, and leaves the waiting duel's alone" {
  tab = open_duel()
  click_cells(tab, "h3 f5")
  tab.click("Undo")
  open_trial(tab, "Fiery Eyes")
  expect tab.is_disabled("Redo")
  click_cells(tab, "e9")
  click_all(tab, ["Merge into e5 (8)", "Undo", "Redo"])
  expect bodies(tab) == "e5=8 i3=4" and tab.is_visible("Next trial")
  tab.click("Undo")
  if each(true, false) { tab.click("Back to the duel") } else { tab.reload() }
  expect bodies(tab) == "h3=12"
  tab.click("Redo")
  expect bodies(tab) == "f5=3 h3=9" and tab.is_disabled("Redo")
}

test "a paused duel is still paused after a trial, which isn't" {
  tab = open_duel(seat: "Watch")
  expect becomes_true(5s, () => moves_made(tab) == 2)
  tab.click("Pause")
  told = story(tab)
  open_trial(tab, "Pluck a Hair")
  always(
    () => not tab.is_visible("Paused"),
    () => {
      click_cells(tab, "h2 f4")
      wait(2s)
      expect bodies(tab) == "e5=5 f4=3 h2=4" and moves_made(tab) == 2
      if each(false, true) { click_all(tab, ["Undo", "Redo"]) }
    },
  )

  tab.click("Back to the duel")
  wait(5s)
  expect tab.is_visible("Paused") and story(tab) == told
  match each("Resume", "a reload", "a new duel") {
    "Resume" => tab.click("Resume")
    "a reload" => tab.reload()
    else => click_all(tab, ["New duel", "Begin"])
  }

  expect not tab.is_visible("Paused") and becomes_true(5s, () => moves_made(tab) == 3)
}
