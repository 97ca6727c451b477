// A tap is aimed at what's on the screen, so these tests tap spots of the screen, and not buttons.
import random
import test_tabs { BoundingBox, BrowserTab, becomes_true, css, open_tab, wait }
import ./acting { arrange, click_all, click_cells, open_touch_screen, open_trial }
import ./reading { banner, bodies, figures, moves_made, story }
import ./rules/hex { at }

with test_tabs

data Spot { x: F64, y: F64 }

fn middle_of(tab: BrowserTab, target: Str) -> Spot {
  box = tab.bounding_box(target)
  Spot { x: box.x + box.width / 2.0, y: box.y + box.height / 2.0 }
}

fn scrolled(tab: BrowserTab) -> F64 { -tab.bounding_box(css("html")).y }

fn scroll(tab: BrowserTab, down: F64) {
  tab.point_at(css("html"), 2.0, scrolled(tab) + 2.0)
  tab.scroll_by(css("html"), 0.0, down)
}

fn tap(tab: BrowserTab, spot: Spot) {
  tab.finger_down(css("html"), spot.x, spot.y + scrolled(tab))
  tab.finger_up()
}

const far = 5000.0

// Gives the spot that was tapped.
fn merge_to_win_at_the_end_of_the_page(tab: BrowserTab) -> Spot {
  click_all(tab, ["New duel", "Play with a friend", "Begin"])
  click_cells(tab, "h3 f5 g4 h4 h3")
  scroll(tab, far)
  middle = middle_of(tab, "Merge into f5 (12)")
  spot = Spot { ..middle, y: middle.y - 10.0 }
  tap(tab, spot)
  spot
}

test "a second tap on a winning Merge leaves the duel won" {
  set_time_limit(120s)
  (width, height) = each((390, 800), (360, 740), (412, 780))
  tab = open_touch_screen(width, height)
  spot = merge_to_win_at_the_end_of_the_page(tab)
  wait(600ms)
  tap(tab, spot)
  for _ in 0..2 {
    expect banner(tab).starts_with("The Monkey King wins")
    expect bodies(tab) == "f5=12" and moves_made(tab) == 4 and tab.is_disabled("Redo")
    tab.reload()
  }
}

test "Play again takes one tap, two seconds after a win" {
  set_time_limit(120s)
  (width, height) = each((390, 800), (360, 740), (412, 780))
  tab = open_touch_screen(width, height)
  _ = merge_to_win_at_the_end_of_the_page(tab)
  wait(2s)
  tap(tab, middle_of(tab, "Play again"))
  expect bodies(tab) == "i3=12" and moves_made(tab) == 0
}

test "a tap on Undo's lower edge just after the computer has won still undoes" {
  set_time_limit(120s)
  tab = open_touch_screen(360, 800)
  click_all(tab, ["New duel", "Play with a friend", "Begin"])
  click_cells(tab, "h3 f5")
  click_all(tab, ["New duel", "From here", "Command Heaven", "Easy", "Begin"])
  click_cells(tab, "g4 h4")
  scroll(tab, -far)
  undo = tab.bounding_box("Undo")
  expect moves_made(tab) == 1 and becomes_true(2s, () => moves_made(tab) == 2)
  wait(200ms)
  tap(tab, Spot { x: undo.x + undo.width / 2.0, y: undo.y + undo.height - 5.0 })
  tab.reload()
  expect moves_made(tab) == 0 and tab.is_enabled("Redo")
  tab.click("Redo")
  expect moves_made(tab) == 2 and banner(tab).starts_with("The Monkey King wins")
}

test "a click that's on its way to Undo as the computer wins still undoes" {
  tab = open_tab("/")
  tab.resize(1280, 800)
  click_cells(tab, "h3 g3")
  undo = tab.bounding_box("Undo")
  wait(2s)
  expect tab.is_visible("Heaven wins")
  tab.point_at(css("html"), undo.x + undo.width / 2.0, undo.y + undo.height / 2.0)
  tab.pointer_down()
  tab.pointer_up()
  expect bodies(tab) == "h3=12"
}

// The button that leads on from an ending erases what was played, and the computer can end a duel
// at any moment.
test "the button that an ending brings never appears where another one was" {
  set_time_limit(120s)
  (width, height) = each((1280, 800), (340, 700))
  (menu, choice, clicks) = each(
    ("New duel", "Be the Monkey King", "h3 g3"),
    ("New duel", "Watch", ""),
    ("Learn by trials", "Bar the Gate", "g4 h4"),
    ("Learn by trials", "Bar the Gate", "c6 c5"),
  )
  tab = open_tab("/")
  tab.resize(width, height)
  tab.click(menu)
  tab.click(css("dialog :not(.formations) > button", showing: choice))
  if menu == "New duel" { tab.click("Begin") }
  click_cells(tab, clicks)

  labels = tab.texts(css(".sidebar button"))
  places = labels.map(label => tab.bounding_box(css(".sidebar button", text: label)))
  expect not places.is_empty() and tab.count(css(".sidebar .primary")) == 0
  expect becomes_true(60s, () => tab.count(css(".sidebar .primary")) == 1)
  brought = tab.bounding_box(css(".sidebar .primary"))
  expect not places.any(place => place.overlaps(brought))
}

// Heaven answers at random, so this begins again until he captures nothing.
fn step_four_times(tab: BrowserTab) {
  while moves_made(tab) < 7 or bodies(tab) != "h2=12" {
    click_all(tab, ["New duel", "Begin"])
    for cell in ["h3", "h2", "h1", "h2"] {
      click_cells(tab, cell)
      wait(1s)
    }
  }
}

test "taps on one spot undo every move and then do nothing, and so do taps for Redo" {
  set_time_limit(120s)
  (width, height) = each((390, 800), (360, 740), (412, 915))
  tab = open_touch_screen(width, height)
  step_four_times(tab)
  played = story(tab)
  scroll(tab, tab.bounding_box("Undo").y)
  undo = middle_of(tab, "Undo")
  for _ in 0..2 {
    tap(tab, undo)
    wait(800ms)
  }

  expect (bodies(tab), figures(tab)[2], moves_made(tab)) == ("h2=12", "18 moves left", 3)
  for _ in 0..3 {
    tap(tab, undo)
    wait(800ms)
  }

  expect bodies(tab) == "i3=12" and moves_made(tab) == 0
  redo = middle_of(tab, "Redo")
  for _ in 0..5 {
    tap(tab, redo)
    wait(800ms)
  }

  expect story(tab) == played and played.size == 7
}

test "a second tap on Back to the duel leaves the duel as it was" {
  set_time_limit(120s)
  tab = open_touch_screen(1024, 768)
  click_cells(tab, "h3")
  open_trial(tab, "Fiery Eyes")
  back = tab.bounding_box("Back to the duel")
  for _ in 0..2 {
    tap(tab, Spot { x: back.x + 20.0, y: back.y + back.height - 3.0 })
    wait(600ms)
  }

  expect bodies(tab) == "h3=12" and tab.count(css(".lesson")) == 0
}

test "a second tap on Cancel or Begin makes no move, and the board takes a tap there later" {
  set_time_limit(120s)
  tab = open_touch_screen(390, 660)
  (label, cell) = each(("Cancel", "i2"), ("Begin", "i4"))
  scroll(tab, -far)
  spot = middle_of(tab, css("#cell-{at(cell)}"))
  arrange(tab)
  scroll(tab, far)
  tap(tab, spot)
  expect tab.count(css("button", text: label)) == 0
  wait(1400ms)
  tap(tab, spot)
  expect moves_made(tab) == 0
  wait(600ms)
  tap(tab, spot)
  expect bodies(tab) == "{cell}=12"
}

test "a tap for a strength doesn't land on a Merge that a hint has just brought" {
  set_time_limit(120s)
  tab = open_touch_screen(390, 800)
  open_trial(tab, "Fiery Eyes")
  click_cells(tab, "e9")
  scroll(tab, far)
  six = tab.bounding_box("Send 6")
  tab.press("h")
  wait(1s)
  tap(tab, Spot { x: six.x + six.width / 2.0, y: six.y + six.height - 5.0 })
  expect moves_made(tab) == 0 and tab.attribute("Send 6", "aria-pressed") == "true"
}

// Each begins a duel or trial, and plays it to an ending and back.
type Scene = merged | captured | burned_out | watched | trial_won | trial_lost | trials_done

fn set_up(tab: BrowserTab, scene: Scene) {
  match scene {
    :merged => click_all(tab, ["New duel", "Play with a friend", "Begin"])
    :captured => click_all(tab, ["New duel", "Be the Monkey King", "Begin"])
    :burned_out | :watched => {
      click_all(tab, ["New duel", if scene == :watched { "Watch" } else { "Play with a friend" }])
      tab.type("Incense", "2")
      tab.click("Begin")
    }
    :trial_won => open_trial(tab, "A Shake of the Body")
    :trial_lost => open_trial(tab, "Bar the Gate")
    :trials_done => open_trial(tab, "The Queen Mother's Feast")
  }
}

type Step =
  | click_cell(Text)
  | click_button(Text)
  | click_hinted_cell
  | make_winning_merge
  | ask_for_hint
  | undo
  | redo
  | wait_a_second

fn steps_of(scene: Scene) -> List<Step> {
  match scene {
    :merged => [
      :click_cell("h3"), :click_cell("f5"), :click_cell("g4"), :click_cell("h4"),
      :ask_for_hint, :wait_a_second, :click_cell("f5"), :click_cell("h3"),
      :click_button("Send 2"), :click_button("Most"), :make_winning_merge,
      :undo, :undo, :undo, :undo, :redo, :redo, :redo, :redo,
    ]
    :captured => [:click_cell("h3"), :click_cell("g3"), :wait_a_second, :undo, :undo, :redo, :redo]
    :burned_out => [:click_cell("h3"), :click_cell("h2"), :undo, :redo]
    :watched => [:wait_a_second, :click_button("Pause"), :click_button("Resume"), :wait_a_second]
    :trial_won => [:click_cell("e5"), :make_winning_merge, :undo, :redo]
    :trial_lost => [:click_cell("g4"), :click_cell("h4"), :wait_a_second, :undo, :redo]
    :trials_done => {
      hinted_turn: List<Step> = [
        :ask_for_hint, :wait_a_second, :click_hinted_cell, :wait_a_second, :wait_a_second,
      ]
      hinted_turn + hinted_turn + hinted_turn + [:undo, :redo]
    }
  }
}

// A real click would scroll to its target first, so these are keys and events.
fn take_step(tab: BrowserTab, step: Step) {
  match step {
    :click_cell(name) => tab.fire_event(css("#cell-{at(name)}"), "click")
    :click_button(label) => tab.fire_event(label, "click")
    :click_hinted_cell => {
      place = tab.attribute(css(".hint"), "transform") else panic("the hint is on a cell")
      tab.fire_event(css(".cell[transform='{place}']"), "click")
    }
    :make_winning_merge => tab.fire_event(css(".unions .primary"), "click")
    :ask_for_hint => tab.press("h")
    :undo => tab.press("u")
    :redo => tab.press("r")
    :wait_a_second => wait(1s)
  }
}

fn boxes(tab: BrowserTab, selector: Str) -> List<BoundingBox> {
  if tab.is_visible(css(selector)) { tab.bounding_boxes(css(selector)) } else { [] }
}

const onward = ".controls .primary"
const fixtures = ".stage, button:not(.orders *, {onward})"

// Pause and Resume differ in width, so this leaves that out.
fn places_of_fixtures(tab: BrowserTab) -> List<(F64, F64, F64)> {
  boxes(tab, fixtures).map(box => (box.x, box.y, box.height))
}

// Measured from Undo, so that they can be compared however the page is scrolled.
fn boxes_in_orders(tab: BrowserTab, selector: Str) -> List<BoundingBox> {
  top = tab.bounding_box(css(".controls")).y
  boxes(tab, selector).map(box => BoundingBox { ..box, y: box.y - top })
}

// The banner can't grow, so its words have to fit.
fn expect_whole_banner(tab: BrowserTab) {
  [frame, news] = boxes(tab, ".banner, .banner p") else panic("the banner has one paragraph")
  expect news.y + news.height <= frame.y + frame.height - 4.0
}

test "play never moves the board or a button, and Merge and Play again have their own places" {
  set_time_limit(600s)
  (width, height) = each(
    (320, 568),
    (340, 700),
    (360, 800),
    (390, 800),
    (412, 915),
    (740, 360),
    (1000, 560),
    (1280, 800),
  )
  tab = open_touch_screen(width, height)
  var rng = random.new(width), strengths = List<BoundingBox>(), unions = List<BoundingBox>()
  for scene in Scene.all {
    set_up(tab, scene)
    for step in steps_of(scene) {
      scroll(tab, if rng.chance(0.6) { far } else { -F64(rng.below(height)) })
      (places, others) = (places_of_fixtures(tab), boxes(tab, "{fixtures}, .orders button"))
      take_step(tab, step)
      expect (scene, step, places_of_fixtures(tab)) == (scene, step, places)
      for button in boxes(tab, onward) { expect not others.any(box => box.overlaps(button)) }
      expect_whole_banner(tab)
      strengths.extend(boxes_in_orders(tab, ".portions button"))
      unions.extend(boxes_in_orders(tab, ".unions button"))
    }

    expect tab.count(css(onward)) == 1 and not tab.overflows_horizontally(css("html"))
  }

  expect not unions.is_empty() and not strengths.is_empty()
  expect not unions.any(union => strengths.any(strength => strength.overlaps(union)))
}

test "the room that Undo leaves at the end of the page is given back as it's scrolled up" {
  set_time_limit(120s)
  tab = open_touch_screen(390, 800)
  scroll(tab, far)
  end = scrolled(tab)
  step_four_times(tab)
  scroll(tab, far)
  for _ in 0..4 { tab.press("u") }
  expect scrolled(tab) > end + 100.0
  for down in [-far, far, far] { scroll(tab, down) }
  expect scrolled(tab) == end
}

fn play_through(tab: BrowserTab, scene: Scene) {
  set_up(tab, scene)
  for step in steps_of(scene) { take_step(tab, step) }
}

test "a button that changes what's on the page leaves nothing to press where it was" {
  set_time_limit(600s)
  (width, height) = each((320, 568), (390, 660), (740, 360), (1024, 768))
  tab = open_touch_screen(width, height)
  for label in [
    "Cancel", "Begin", "Play again", "Back to the duel", "Try again", "Next trial",
    "On to the duel",
  ] {
    click_all(tab, ["New duel", "Play with a friend", "Begin"])
    click_cells(tab, "h3 f5 g4 h4 h3")
    match label {
      "Cancel" | "Begin" => arrange(tab)
      "Play again" => tab.click("Merge into f5 (12)")
      "Try again" => play_through(tab, :trial_lost)
      "On to the duel" => play_through(tab, :trials_done)
      else => play_through(tab, :trial_won)
    }

    scroll(tab, tab.bounding_box(label).y + 70.0 - F64(height))
    box = tab.bounding_box(label)
    tap(tab, middle_of(tab, label))
    shown = tab.screen()

    // Stet itself drops a quicker tap, as a double press.
    wait(600ms)
    for x in [box.x + 3.0, box.x + box.width - 3.0] {
      for y in [box.y + 3.0, box.y + box.height - 3.0] { tap(tab, Spot { x, y }) }
    }

    expect (label, tab.screen()) == (label, shown)
    wait(2s)
  }
}
