// The glass stays where it is on the screen for as long as it's held.
import test_tabs { BoundingBox, BrowserTab, css, open_tab, wait }
import ./browsing { follow_hints, hanging, in_frame, open_on_touch_screen, window }

with test_tabs

// A finger or a mouse that's down on the glass, and where the glass was then.
data Hold { tab: BrowserTab, is_finger: Bool, frame: BoundingBox }

fn hold(tab: BrowserTab, is_finger: Bool, x: F64, y: F64) -> Hold {
  wait(100ms)
  (left, top) = in_frame(tab, x, y)
  if is_finger {
    tab.finger_down(css(window), left, top)
  } else {
    tab.point_at(css(window), left, top)
    tab.pointer_down()
  }

  Hold { tab, is_finger, frame: tab.bounding_box(css(window)) }
}

fn Hold.expect_still(self) {
  wait(50ms)
  expect @tab.bounding_box(css(window)) == @frame
}

fn Hold.move_to(self, x: F64, y: F64) {
  (left, top) = in_frame(@tab, x, y)
  if @is_finger {
    @tab.finger_move(css(window), left, top)
  } else {
    @tab.point_at(css(window), left, top)
  }

  @expect_still()
}

fn Hold.let_go(self) {
  if @is_finger { @tab.finger_up() } else { @tab.pointer_up() }
}

fn drag_disc_one_step(tab: BrowserTab, is_finger: Bool) {
  held = hold(tab, is_finger, 88, 0)
  for step in 1..=6 {
    held.move_to(88.0 - 3.0 * F64(step) / 6.0, 23.0 * F64(step) / 6.0)
  }

  held.let_go()
}

test "a finger turns a film of a lit sign by one step, however the page is scrolled" {
  set_time_limit(3m)
  tab = open_on_touch_screen("/?morning=17", 768, 1024)
  follow_hints(tab)
  lit = hanging(tab)
  expect lit[0] == "Disc 6 grain 0°"
  for scroll in [0.0, -2000.0, 2000.0] {
    if scroll != 0.0 { tab.scroll_by(css("html"), 0, scroll) }
    drag_disc_one_step(tab, true)
    expect hanging(tab)[0] == "Disc 6 grain 15°" and hanging(tab)[1..] == lit[1..]
    tab.click("Undo")
    expect hanging(tab) == lit and tab.is_visible("The sign is lit!")
  }
}

test "a mouse turns a film of a lit sign at the bottom of the page, and that's saved" {
  set_time_limit(2m)
  tab = open_tab("/?morning=17")
  tab.set_reduced_motion(true)
  follow_hints(tab)
  tab.scroll_by(css("html"), 0, 2000)
  drag_disc_one_step(tab, false)
  expect hanging(tab)[0] == "Disc 6 grain 15°"
  tab.reload()
  expect hanging(tab)[0] == "Disc 6 grain 15°"
}
