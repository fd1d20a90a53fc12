// Helpers that work the glass and read the page. Places are in the pane's units, which run
// from -100 to 100.
import random { Rng }
import test_tabs { BoundingBox, BrowserTab, TestColor, css, wait }

pub const window = ".guides"

// A place in pixels, from the corner of the frame.
fn in_frame(frame: BoundingBox, x: F64, y: F64) -> (F64, F64) {
  scale = frame.width / 220.0
  ((x + 110.0) * scale, (y + 110.0) * scale)
}

// This first scrolls the whole frame into view.
pub fn move_mouse(tab: BrowserTab, x: F64, y: F64) {
  (left, top) = in_frame(tab.bounding_box(css(window)), x, y)
  tab.point_at(css(window), left, top)
}

pub fn press_mouse(tab: BrowserTab, x: F64, y: F64) {
  move_mouse(tab, x, y)
  tab.pointer_down()
}

pub fn touch_with_mouse(tab: BrowserTab, x: F64, y: F64) {
  press_mouse(tab, x, y)
  tab.pointer_up()
}

pub fn drag_with_mouse(tab: BrowserTab, from: (F64, F64), to: (F64, F64)) {
  press_mouse(tab, from.0, from.1)
  move_mouse(tab, to.0, to.1)
  tab.pointer_up()
}

// A finger is aimed from the corner of the page. A step that's aimed at the frame itself would
// first scroll all of that into view, which a finger doesn't.
fn on_page(tab: BrowserTab, x: F64, y: F64) -> (F64, F64) {
  (frame, whole) = (tab.bounding_box(css(window)), tab.bounding_box(css("html")))
  (left, top) = in_frame(frame, x, y)
  (frame.x - whole.x + left, frame.y - whole.y + top)
}

pub fn put_finger(tab: BrowserTab, x: F64, y: F64, finger: Int = 1) {
  (left, top) = on_page(tab, x, y)
  tab.finger_down(css("html"), left, top, finger)
}

// The finger ends `slip` pixels across and down from the place.
pub fn slide_finger(tab: BrowserTab, x: F64, y: F64, finger: Int = 1, slip: (F64, F64) = (0, 0)) {
  (left, top) = on_page(tab, x, y)
  tab.finger_move(css("html"), left + slip.0, top + slip.1, finger)
}

pub fn touch_with_finger(tab: BrowserTab, x: F64, y: F64) {
  put_finger(tab, x, y)
  tab.finger_up()
}

pub fn drag_with_finger(tab: BrowserTab, from: (F64, F64), to: (F64, F64)) {
  put_finger(tab, from.0, from.1)
  slide_finger(tab, to.0, to.1)
  tab.finger_up()
}

// Each film's name and grain: first those that hang, and then those on the sill.
pub fn films(tab: BrowserTab) -> List<Text> { tab.texts(css(".film")) }

pub fn film_names(tab: BrowserTab) -> List<Text> { tab.texts(css(".film b")) }

pub fn hanging(tab: BrowserTab) -> List<Text> { tab.texts(css(".films .film")) }

pub fn hanging_names(tab: BrowserTab) -> List<Text> { tab.texts(css(".films .film b")) }

pub fn on_sill(tab: BrowserTab) -> List<Text> { tab.texts(css(".sill .film")) }

// The films' order and grains, the free hooks, and the light at each patch.
pub fn window_shown(tab: BrowserTab) -> List<Text> { tab.texts(css(".film, .hooks, .reading")) }

// The names of the locked films, in stack order.
pub fn locked(tab: BrowserTab) -> List<Text> {
  tab.texts(css(`.films li:has([aria-label^="Unlock "]) .film b`))
}

// The side view from the daylight on, as in "Disc 1 50% halved". It's empty while that's closed.
pub fn stages(tab: BrowserTab) -> List<Text> { tab.texts(css(".stages li")) }

// These have just its films' names, just its percentages, and each name and percentage in turn.
pub fn stage_films(tab: BrowserTab) -> List<Text> { tab.texts(css(".stages li + li span")) }

pub fn stage_lights(tab: BrowserTab) -> List<Text> { tab.texts(css(".stages b")) }

pub fn stage_figures(tab: BrowserTab) -> List<Text> { tab.texts(css(".stages :is(span, b)")) }

pub fn saved_draft(tab: BrowserTab) -> Text {
  tab.stored(:local, "draft") else panic("nothing was saved")
}

pub fn follow_hints(tab: BrowserTab) {
  while tab.is_enabled("Hint") {
    tab.click("Hint")
    tab.click("Show me")
  }
}

// In a long session of these, Play's tested claim checks after each event that the window has the
// sign's own films.
pub fn make_a_random_move(tab: BrowserTab, edit rng: Rng) {
  if tab.count(css(".sill")) > 0 and rng.chance(0.4) {
    for key in ["{rng.between(1, 7)}", "h"] { tab.press(key) }
    return
  }

  match rng.below(4) {
    0 => if tab.is_enabled("Hint") {
      tab.click("Hint")
      tab.click("Show me")
    }
    1 => {
      tab.press("{rng.between(1, 5)}")
      tab.press(["left", "right", "w", "s"][rng.below(4)])
    }
    else => {
      from = (F64(rng.between(-50, 50)), F64(rng.between(-50, 50)))
      drag_with_mouse(tab, from, (F64(rng.between(-100, 100)), F64(rng.between(-100, 100))))
    }
  }
}

// The color of a pane of glass, once its films have come to rest.
pub fn color_of(tab: BrowserTab, x: F64, y: F64, within: Str = ".frame") -> (Int, Int, Int) {
  wait(400ms)
  glass = css("{within} .glass")
  scale = tab.bounding_box(glass).width / 200.0
  color = tab.color_at(glass, (x + 100.0) * scale, (y + 100.0) * scale)
  (color.r, color.g, color.b)
}

// The color of the rings, letters and handles that are drawn over the glass.
pub fn guide_color(tab: BrowserTab, x: F64, y: F64) -> TestColor {
  wait(400ms)
  (left, top) = in_frame(tab.bounding_box(css(window)), x, y)
  tab.color_at(css(window), left, top)
}

// The colors of 100%, 50%, 25%, 12.5% and no light.
pub const cream = (255, 247, 226)
pub const gold = (254, 207, 116)
pub const orange = (238, 118, 76)
pub const rose = (172, 56, 112)
pub const black = (0, 0, 0)
