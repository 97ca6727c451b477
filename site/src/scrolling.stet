// A page that got shorter while it was scrolled down would jump, and take its buttons from under
// the finger. So it's held open as far as the window's lower edge, until it's scrolled back.
import browser
import page

pub var held_height = 0.0

// This hears a scroll too. A listener for that alone would send every page test to Chromium.
task follow_window {
  loop {
    _ = await Window.wait_for_input(false)
    @held_height = height_to_hold()
  }
}

fn height_to_hold() -> F64 {
  if window.scroll_y <= 0.0 { return 0.0 }
  whole = page.rect("html") else panic("a page has a root")

  // A phone lets the page be pulled past its end, which mustn't make it longer.
  min(window.scroll_y + F64(window.inner_height), whole.height)
}
