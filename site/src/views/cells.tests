import random
import test_tabs { BrowserTab, css }
import ../acting {
  click_all, click_cells, open_crowded_garden, open_duel, open_saved, open_touch_screen,
}
import ../play/offers
import ../play/session { Session, Setup }
import ../reading { bodies, markers, moves_made }
import ../rules/choices

with test_tabs

test "a push that Heaven could punish is marked, with an arrow the way it goes" {
  tab = open_duel()
  click_cells(tab, "h3")
  expect markers(tab, selector: ".exposed") == "g3"
  expect tab.attribute(css(".exposed > path"), "transform") == "rotate(240)"
  expect tab.attribute(css(".cell:has(.exposed)"), "data-tip")
    == "12 at h3 pushes into g3. Heaven could then capture."
}

test "a march is marked if it would open a winning merge, or would capture" {
  (clicks, selector, cell) = each(("h3 f5 g4", ".fatal", "h4"), ("i1 i3 h4 g3", ".capturing", "h2"))
  tab = open_duel()
  click_cells(tab, clicks)
  expect markers(tab, selector: selector) == cell
}

test "a march that would let the doubles win carries the caution badge, and a safe one doesn't" {
  tab = open_duel()
  click_cells(tab, "h3 f5 g4")
  expect markers(tab) == "h4" and markers(tab, selector: ".caution") == "h4"
  click_cells(tab, "c4")
  expect markers(tab) == "b3 b4" and markers(tab, selector: ".caution") == ""
}

fn tip_on(tab: BrowserTab, cell: Str) -> Text? {
  tab.attribute(css("#cell-{hex.at(cell)}"), "data-tip")
}

test "a move's tip says what would come of it" {
  tab = open_duel()
  click_cells(tab, "h3 f5 g4")
  expect tip_on(tab, "h4") == "A guard marches from g4 to h4. The Monkey King could then win."
  click_cells(tab, "h4 h3")
  expect tip_on(tab, "g4") == "9 steps from h3 to g4. That loses a body at once."
  expect tab.attribute("Merge into f5 (12)", "data-tip")
    == "9 at h3 merges into f5, making 12. That wins."

  click_all(tab, ["New duel", "Play with a friend", "Begin"])
  click_cells(tab, "i1 i3 h4 g3")
  expect tip_on(tab, "h2") == "A guard marches from g3 to h2. That captures."
}

test "the arrow keys stop at the edge and move no piece, and each cell is named for a screen reader" {
  tab = open_duel()
  tab.focus("Monkey of 12 at i3")
  tab.press("down")
  expect tab.is_focused("Monkey of 12 at i3")
  for _ in 0..3 { tab.press("left") }
  expect tab.is_focused("12 at i3 splits off 3 to i1.")
  for _ in 0..4 { tab.press("up") }
  expect tab.is_focused("Guard at e3")
  tab.press("right")
  expect tab.is_focused("e4, in the garden")
  expect moves_made(tab) == 0 and bodies(tab) == "i3=12"
}

test "a merge that Heaven could punish is marked on a phone too" {
  set_time_limit(120s)
  tab = open_touch_screen(each(1280, 390), 800)
  click_cells(tab, "i5 i3")
  expect tab.is_visible("Merge into i5 (12)")
  expect tab.is_visible(css(".unions .caution"))
}

// A duel of random moves, up to where some merge or gathering is dangerous and another isn't.
fn with_risky_union(seed: Int) -> Session {
  var rng = random.new(seed), session = Session(Setup { seat: :both })
  loop {
    now = session.current().position
    offered = now.board.bodies().flat_map(from => offers.for_piece(now, from, none))
    outlooks = offered.filter(offer => offer.is_union()).map(offer => offer.outlook)
    if outlooks.has(:exposed) and outlooks.has(:quiet) { return session }
    if rng.choice(choices.all(now)) is some(move) {
      expect session.play(move)
    } else {
      session = Session(Setup { seat: :both })
    }
  }
}

// A tag doesn't count, since a touch screen hides it.
test "each dangerous move has a mark on the cell or the button that makes it, and no other has" {
  session = with_risky_union(each(0..5))
  now = session.current().position
  tab = open_saved(session.to_saved())
  for from in now.board.bodies() {
    click_cells(tab, hex.name(from))
    for offer in offers.for_piece(now, from, none) {
      control = "[data-tip='{words.advise(now.board, offer)}']"
      expect tab.count(css(control)) == 1
      expect tab.is_visible(css("{control} .caution")) == (offer.outlook is :exposed | :doomed)
    }
  }
}

fn expect_tags_cover_nothing(tab: BrowserTab) {
  tab.set_reduced_motion(true)
  for width in [1280, 390] {
    tab.resize(width, 800)
    kept_clear = tab.bounding_boxes(css(".stage :is(.face, .strength, .name, .marker)"))
    for tag in tab.bounding_boxes(css(".tag")) {
      expect not kept_clear.any(box => box.overlaps(tag))
    }
  }
}

test "no tag covers a face, a strength, a name or an offer in a crowded garden" {
  set_time_limit(120s)
  tab = open_crowded_garden()
  expect tab.texts(css(".tag")) == ["Gather 9", "Merge 6", "Merge 6"]
  expect_tags_cover_nothing(tab)
}

test "no tag covers anything, whatever the size of the body that it's on" {
  set_time_limit(120s)
  tab = open_duel()
  tab.click("Send {each(1, 3, 7, 11)}")
  click_cells(tab, "h3 i3")
  expect_tags_cover_nothing(tab)
}

test "the winning tag, which a touch screen keeps, covers nothing there either" {
  set_time_limit(120s)
  tab = open_touch_screen(1280, 800)
  click_all(tab, ["New duel", "Play with a friend", "Begin"])
  click_cells(tab, "h3 f5 g4 h4 h3")
  expect_tags_cover_nothing(tab)
}
