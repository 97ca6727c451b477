import test_tabs { css }
import ../acting { open_crowded_garden }
import ../reading { cells_with }
import ../rules/hex

with test_tabs

test "each cell is named, over the pieces, and on a plate of its own if it's occupied" {
  tab = open_crowded_garden()
  named = hex.cells.map(cell => "{hex.name(cell)}={hex.name(cell)}")
  expect cells_with(tab, ".name") == named.join(" ")
  expect tab.count(css("g:has(.body):has(.guard) ~ g .name")) == 61
  expect tab.texts(css(".name:has(rect)")).join(" ")
    == "b2 c4 c5 d3 d6 e3 e5 e7 f3 f4 f5 f6 g3 g4 g5 h4"
}

test "no name lies over a strength or an offer's number" {
  set_time_limit(120s)
  tab = open_crowded_garden()
  for width in [1280, 390] {
    tab.resize(width, 800)
    numbers = tab.bounding_boxes(css(".strength text, .marker text"))
    for name in tab.bounding_boxes(css(".name text, .name rect")) {
      expect not numbers.any(number => number.overlaps(name))
    }
  }
}

// A test can't ask for a font's size, so it compares a name with a strength, whose type is 17 of
// the board's 704 units.
test "a name's type is at least 9 pixels on a phone" {
  set_time_limit(120s)
  tab = open_crowded_garden()
  tab.resize(390, 800)
  expect 17.0 * tab.bounding_box(css(".stage > svg")).width / 704.0 >= 9.0
  strength = tab.bounding_boxes(css(".strength text"))[0]
  for name in tab.bounding_boxes(css(".name text")) {
    expect name.height.round() >= strength.height.round()
  }
}
