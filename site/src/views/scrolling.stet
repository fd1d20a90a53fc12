// Scrolls a puzzle's page, so that what the player has just asked for, or won, is in sight.
import browser
import page

// A phone, held either way, as styles/small_screens.css has it.
const phone = "(max-width: 700px), (max-width: 1040px) and (max-height: 520px)"

// On a phone, an open side view and the tallest card fit in this many pixels together.
const side_view_and_card = 300.0

// When a phone scrolls to the side view, it leaves this many pixels below. That clears the card's
// edge or the phone's home bar, and the next spot's side view may be a little taller.
const clearance = 24.0

pub fn is_phone() -> Bool { Window.matches_media(phone) }

pub fn is_side_view_in_sight() -> Bool { is_all_above(screen_height()) }

// Leaves room for the side view too, since a later touch reopens it.
pub fn show_card() {
  side_view = page.rect(".side-view") else return
  lacking = side_view.y + side_view_and_card - screen_height()
  if lacking > 0.0 { browser.window.scroll_by(0, lacking) }
}

// Shows the open side view with the whole glass. On a phone, a lit sign's card lies along the
// bottom of the screen, so they go above its heading if they can.
pub fn show_side_view() {
  if is_phone() {
    floor = page.rect(".cheer h2")?.y else screen_height()
    if is_all_above(floor) or fit_above(floor - clearance) { return }
  }

  _ = fit_above(screen_height())
}

// Scrolls just until the glass and the side view are between the top of the screen and `floor`. If
// there's no room for them, it returns false, and the page is where it was.
fn fit_above(floor: F64) -> Bool {
  began = browser.window.scroll_y
  if extent().top < 0.0 { browser.window.scroll_by(0, extent().top.floor()) }

  // They stick to the top of the screen while a long stack scrolls past, so one step may not do.
  while extent().bottom > floor {
    from = browser.window.scroll_y
    browser.window.scroll_by(0, (extent().bottom - floor).ceil())
    if browser.window.scroll_y == from { break }
  }

  if is_all_above(floor) { return true }
  browser.window.scroll_to(browser.window.scroll_x, began)
  false
}

fn is_all_above(floor: F64) -> Bool { extent().top >= 0.0 and extent().bottom <= floor }

// How far the glass and the side view reach together, in pixels from the top of the screen.
data Extent { top: F64, bottom: F64 }

fn extent() -> Extent {
  glass = page.rect(".frame .glass") else panic("a puzzle has no glass")
  side_view = page.rect(".side-view") else panic("a puzzle has no side view")
  Extent { top: min(glass.y, side_view.y), bottom: side_view.y + side_view.height }
}

fn screen_height() -> F64 { F64(Window.size().1) }
