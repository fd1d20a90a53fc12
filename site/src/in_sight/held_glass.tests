// The glass stays where it is on the screen for as long as it's held.
import test_tabs { BoundingBox, BrowserTab, css, wait }
import ../browsing {
  follow_hints, hanging, move_mouse, press_mouse, put_finger, slide_finger, stages, window,
}
import ../screens { open_screen }

with test_tabs

// A finger or a mouse that's down on the glass, and where the glass was then.
data Hold { tab: BrowserTab, is_finger: Bool, frame: BoundingBox }

fn hold(tab: BrowserTab, is_finger: Bool, x: F64, y: F64) -> Hold {
  wait(100ms)
  tab.hover(css(window))  // The test may have scrolled some of the glass out of reach.
  if is_finger { put_finger(tab, x, y) } else { press_mouse(tab, x, y) }
  Hold { tab, is_finger, frame: tab.bounding_box(css(window)) }
}

fn Hold.expect_still(self) {
  wait(50ms)
  expect @tab.bounding_box(css(window)) == @frame
}

fn Hold.move_to(self, x: F64, y: F64) {
  if @is_finger { slide_finger(@tab, x, y) } else { move_mouse(@tab, x, y) }
  @expect_still()
}

fn Hold.let_go(self) {
  if @is_finger { @tab.finger_up() } else { @tab.pointer_up() }
}

fn drag_disc_one_step(tab: BrowserTab, is_finger: Bool) {
  held = hold(tab, is_finger, 88, 0)
  for step in 1..=6 {
    held.move_to(88.0 - 3.0 * F64(step) / 6.0, 23.0 * F64(step) / 6.0)
  }

  held.let_go()
}

test "a finger turns a film of a lit sign by one step, however the page is scrolled" {
  set_time_limit(3m)
  tab = open_screen("/?morning=17", 768, 1024, is_touch: true).tab
  follow_hints(tab)
  lit = hanging(tab)
  expect lit[0] == "Disc 6 grain 0°"
  for scroll in [0.0, -2000.0, 2000.0] {
    if scroll != 0.0 { tab.scroll_by(css("html"), 0, scroll) }
    drag_disc_one_step(tab, true)
    expect hanging(tab)[0] == "Disc 6 grain 15°" and hanging(tab)[1..] == lit[1..]
    tab.click("Undo")
    expect hanging(tab) == lit and tab.is_visible("The sign is lit!")
  }
}

test "a mouse turns a film of a lit sign at the bottom of the page, and that's saved" {
  set_time_limit(2m)
  tab = open_screen("/?morning=17", 1280, 800).tab
  follow_hints(tab)
  tab.scroll_by(css("html"), 0, 2000)
  drag_disc_one_step(tab, false)
  expect hanging(tab)[0] == "Disc 6 grain 15°"
  tab.reload()
  expect hanging(tab)[0] == "Disc 6 grain 15°"
}

// Two screens that have a mouse, and then tablets and phones that are held both ways.
const sizes = [
  (1280, 800), (1280, 600), (768, 1024), (1024, 768), (600, 1100), (360, 640), (844, 390),
]

test "a held glass stays still while the card, a hint or the side view comes or goes" {
  set_time_limit(5m)
  (width, height) = sizes[each(0..sizes.size)]
  is_touch = width < 1280
  tab = open_screen("/?morning={each(1, 12)}", width, height, is_touch: is_touch).tab
  follow_hints(tab)
  for scroll in [-2000.0, 120.0, 2000.0] {
    tab.scroll_by(css("html"), 0, scroll)
    held = hold(tab, is_touch, 88, 0)
    held.move_to(85, 23)
    expect not tab.is_visible("The sign is lit!")
    tab.press("shift+left")
    held.expect_still()
    held.move_to(88, 0)
    expect tab.is_visible("The sign is lit!") and not stages(tab).is_empty()
    held.let_go()
    tab.press("escape")
  }

  // A hint takes the focus, and the browser would scroll to it.
  for scroll in [-2000.0, 2000.0] {
    tab.press("left")
    tab.scroll_by(css("html"), 0, scroll)
    held = hold(tab, is_touch, 88, 0)
    tab.press_in("Hint", "enter")
    expect tab.is_visible("Show me")
    held.expect_still()
    held.let_go()
  }
}

test "the glass stays still while a sweep opens the side view, in a puzzle or the workshop" {
  set_time_limit(5m)
  (width, height) = sizes[each(0..sizes.size)]
  is_touch = width < 1280
  tab = open_screen(each("/?morning=12", "/?view=workshop"), width, height, is_touch: is_touch).tab
  for scroll in [0.0, 120.0, 2000.0] {
    if scroll != 0.0 { tab.scroll_by(css("html"), 0, scroll) }
    held = hold(tab, is_touch, -99, 30)
    held.move_to(0, 0)
    expect stages(tab).size > 4
    held.let_go()
    tab.press("escape")
  }
}

test "the wheel scrolls nothing while the glass is held, and works again once it's let go" {
  tab = open_screen("/?morning=17", 1280, 600, is_animated: true).tab
  held = hold(tab, false, 88, 0)
  tab.scroll_by(css(window), 0, 40)
  held.expect_still()

  // It ends as a drag, since a touch would scroll to its side view.
  held.move_to(85, 23)
  held.let_go()
  tab.scroll_by(css(window), 0, 40)
  expect tab.bounding_box(css(window)).y == held.frame.y - 40.0
}
