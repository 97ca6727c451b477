// A button that sends the page elsewhere could leave the board under the finger. So for a moment,
// an unseen shield takes any tap where that button was.
import page { Rect }

var covered: Rect? = none

// `tap` is the button's own click.
pub action cover(tap: PointerEvent) {
  restart if running

  (x, y) = (tap.client_x - tap.x, tap.client_y - tap.y)
  @covered = Rect { x, y, width: tap.width, height: tap.height }
  await sleep(1500ms)
  @covered = none
}

pub view Shield() {
  place = @covered else return

  // Without a handler, a phone would pass the tap to the nearest thing that has one.
  <div
    role="presentation"
    style.position="fixed"
    style.left="{place.x}px"
    style.top="{place.y}px"
    style.width="{place.width}px"
    style.height="{place.height}px"
    on.click={}
  ></div>
}
