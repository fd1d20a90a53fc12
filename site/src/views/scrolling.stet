// All that scrolls the page, or stops it from scrolling.
//
// - On any screen with a window, `staying_still` holds the page still during a gesture.
// - In a puzzle, `following` scrolls to a win's card and to the side view, and `show_row` to a row.
// - A tap can scroll the page in that way, so `watching_taps` tells the glass when one has.
import browser
import page
import ../board { board }

// A phone, held either way. scrolling.tests checks that styles/small_screens.css has this query.
const phone = "(max-width: 700px), (max-width: 1040px) and (max-height: 520px)"

// On a phone, an open side view and the tallest card fit in this many pixels together. It rests on
// the side view's height, as does `--side-view-room` in styles/small_screens.css.
const side_view_and_card = 300.0

// When a phone scrolls to the side view, it leaves this many pixels below. That clears the card's
// edge or the phone's home bar, and the next spot's side view may be a little taller.
const clearance = 24.0

// A drag is measured on the glass, so that mustn't move during a gesture. The room is to keep
// `frozen_height`, since a card that came or went would shift the page. Any scrolling is put back.
pub helper staying_still(window: board) {
  pub var frozen_height: F64? = none

  task keep_still {
    run while window.has_gesture

    @frozen_height = page.rect(".room")?.height
    on_exit(() => @frozen_height = none)
    (left, top) = (browser.window.scroll_x, browser.window.scroll_y)
    loop {
      await Window.wait_for(["scroll"])
      browser.window.scroll_to(left, top)
    }
  }
}

// Brings what the player has just won, or asked for, into sight. It asks `is_lit` afresh after a
// move, and so doesn't depend on when the page was last drawn.
pub helper following(window: board, is_lit: fn() -> Bool) {
  // On a phone, the side view or the glass itself could hide the card that says the sign is lit.
  task make_room_for_card {
    loop {
      seen = window.stack.films
      await until window.stack.films != seen
      if not is_lit() or not is_phone() { continue }
      window.look_at(none)
      await next_draw()
      show_card()
    }
  }

  // The glass mustn't move under a finger, so this waits until it's let go.
  task follow_side_view {
    loop {
      seen = window.looks
      await until window.looks != seen and not window.has_pointers_down
      await next_draw()
      if window.probe is not none { show_side_view() }
    }
  }
}

// This is for a patch's row that has just been pressed. On a phone the side view opens above the
// rows, and might cover this one or push it off.
pub fn show_row(id: Str) {
  if is_phone() or not is_all_above(screen_height()) { Window.scroll_into_view(id) }
}

// A tap that has scrolled the page would go on to click whatever is now under the finger.
pub helper watching_taps() {
  var scroll_at_start = 0.0

  pub fn start() { @scroll_at_start = browser.window.scroll_y }

  pub fn has_scrolled() -> Bool { browser.window.scroll_y != @scroll_at_start }
}

fn is_phone() -> Bool { Window.matches_media(phone) }

// Leaves room for the side view too, since a later touch reopens it.
fn show_card() {
  side_view = page.rect(".side-view") else return
  lacking = side_view.y + side_view_and_card - screen_height()
  if lacking > 0.0 { browser.window.scroll_by(0, lacking) }
}

// Shows the open side view with the whole glass. On a phone, a lit sign's card lies along the
// bottom of the screen, so they go above its heading if they can.
fn show_side_view() {
  if is_phone() {
    floor = page.rect(".cheer h2")?.y else screen_height()
    if is_all_above(floor) or fit_above(floor - clearance) { return }
  }

  _ = fit_above(screen_height())
}

// Scrolls just until the glass and the side view are between the top of the screen and `floor`. If
// there's no room for them, it returns false, and the page is where it was.
fn fit_above(floor: F64) -> Bool {
  began = browser.window.scroll_y
  if extent().top < 0.0 { browser.window.scroll_by(0, extent().top.floor()) }

  // They stick to the top of the screen while a long stack scrolls past, so one step may not do.
  while extent().bottom > floor {
    from = browser.window.scroll_y
    browser.window.scroll_by(0, (extent().bottom - floor).ceil())
    if browser.window.scroll_y == from { break }
  }

  if is_all_above(floor) { return true }
  browser.window.scroll_to(browser.window.scroll_x, began)
  false
}

fn is_all_above(floor: F64) -> Bool { extent().top >= 0.0 and extent().bottom <= floor }

// How far the glass and the side view reach together, in pixels from the top of the screen.
data Extent { top: F64, bottom: F64 }

fn extent() -> Extent {
  glass = page.rect(".frame .glass") else panic("a puzzle has no glass")
  side_view = page.rect(".side-view") else panic("a puzzle has no side view")
  Extent { top: min(glass.y, side_view.y), bottom: side_view.y + side_view.height }
}

fn screen_height() -> F64 { F64(Window.size().1) }
