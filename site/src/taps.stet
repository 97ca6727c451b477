// Nothing moves under a finger: a tap presses what it was aimed at, or nothing. Four things see to
// that, and taps.tests tests them all.
//
// - taps.css gives the banner, Undo's row and the orders their fixed sizes and places.
// - `held_height` keeps a page that's scrolled down from getting shorter.
// - `cover` takes any tap where a button was, if that button has to send the page elsewhere.
// - views/lessons.stet puts Back to the duel where no button or cell will take its place.
import browser
import page { Rect }

// A page that got shorter while it was scrolled down would jump, and take its buttons from under
// the finger. So it's held open as far as the window's lower edge, until it's scrolled back.
pub var held_height = 0.0

// This hears a scroll too. A listener for that alone would send every page test to Chromium.
task follow_window {
  loop {
    // This only listens, so Escape is left to close a dialog or put a piece down.
    _ = await Window.wait_for_input(takes_escape: false)
    @held_height = height_to_hold()
  }
}

fn height_to_hold() -> F64 {
  if window.scroll_y <= 0.0 { return 0.0 }
  whole = page.rect("html") else panic("a page has a root")

  // A phone lets the page be pulled past its end, which mustn't make it longer.
  min(window.scroll_y + F64(window.inner_height), whole.height)
}

// A button that sends the page elsewhere could leave the board under the finger. So for a moment,
// an unseen shield takes any tap where that button was.
var covered: Rect? = none

// `tap` is the button's own click.
pub action cover(tap: PointerEvent) {
  restart if running

  (x, y) = (tap.client_x - tap.x, tap.client_y - tap.y)
  @covered = Rect { x, y, width: tap.width, height: tap.height }
  await sleep(1500ms)
  @covered = none
}

pub view Shield() {
  place = @covered else return

  // Without a handler, a phone would pass the tap to the nearest thing that has one.
  <div
    role="presentation"
    style.position="fixed"
    style.left="{place.x}px"
    style.top="{place.y}px"
    style.width="{place.width}px"
    style.height="{place.height}px"
    on.click={}
  ></div>
}
