// What the side view shows, and for which spot. in_sight/ has where it is on the screen.
import test_tabs { BrowserTab, css, open_tab, wait }
import ./browsing { follow_hints, move_mouse, press_mouse, stages, touch_with_mouse }
import ./screens { open_screen }

with test_tabs

test "touching a spot shows its light film by film, and follows a change of order" {
  tab = open_tab("/?morning=3")
  expect stages(tab).is_empty()
  touch_with_mouse(tab, 0, 20)
  expect stages(tab)
    == ["Daylight 100%", "Disc 1 50% halved", "Disc 2 0% crossed", "Star 3 0% 45° off"]
  expect tab.is_disabled("Undo")
  tab.drag("Move Star 3", "Move Disc 2")
  expect stages(tab)
    == ["Daylight 100%", "Disc 1 50% halved", "Star 3 25% 45° off", "Disc 2 12.5% 45° off"]
  tab.click("Close the side view")
  expect stages(tab).is_empty()
}

// Whether the beam is drawn at the far end of the side view, this many pixels above its middle.
fn beam_reaches(tab: BrowserTab, height: F64) -> Bool {
  wait(100ms)
  box = tab.bounding_box(css(".beam"))
  tab.color_at(css(".beam"), box.width - 5.0, box.height / 2.0 - height).a == 255
}

test "the beam that's drawn narrows as it dims, and stops at crossed films" {
  tab = open_tab("/?morning=3")
  touch_with_mouse(tab, 88, 0)
  expect beam_reaches(tab, 14) and not beam_reaches(tab, 20)
  touch_with_mouse(tab, 0, 20)
  expect not beam_reaches(tab, 0)
  tab.drag("Move Star 3", "Move Disc 2")
  expect beam_reaches(tab, 6) and not beam_reaches(tab, 11)
}

test "bare glass and handles are spots too, but the frame isn't" {
  tab = open_tab("/?morning=1")
  touch_with_mouse(tab, -105, 0)
  expect stages(tab).is_empty()
  touch_with_mouse(tab, -95, -95)
  expect stages(tab) == ["Daylight 100%"]
  touch_with_mouse(tab, 61, 61)
  expect stages(tab) == ["Daylight 100%", "Disc 1 50% halved"]
}

test "a drag from bare glass sweeps the side view, and turns nothing" {
  tab = open_tab("/?morning=1")
  press_mouse(tab, -95, -95)
  move_mouse(tab, 0, 10)
  tab.pointer_up()
  expect stages(tab).last() == "Heart 2 37.5% 30° off" and tab.is_disabled("Undo")
}

test "a patch is opened by its row or by its letter" {
  tab = open_tab("/?morning=1")
  tab.click(css(".patch", showing: "49–51%"))
  expect tab.is_visible("at patch A, which wants 49–51%")
  touch_with_mouse(tab, 57, -23)
  expect tab.is_visible("at patch C, which wants 0–1%")
}

test "a film that's lined up with the one before takes no light" {
  tab = open_tab("/?morning=1")
  touch_with_mouse(tab, 0, 10)
  for _ in 0..2 { tab.click("Turn Disc 1 clockwise") }
  expect stages(tab).last() == "Heart 2 50% lined up"
}

test "a touch on black beside a bright patch shows the black" {
  tab = open_tab("/?morning=3")
  touch_with_mouse(tab, 0, 80.5)
  expect stages(tab) == ["Daylight 100%", "Disc 1 50% halved", "Disc 2 0% crossed"]
  expect tab.is_visible("at the crosshairs")
}

test "a touch means a patch if it's near under the same films, or on its letter while that's drawn" {
  (width, height) = each((390, 800), (1280, 800), (1600, 1100))
  tab = open_screen("/?morning=3", width, height, is_animated: true).tab
  for (x, y) in [(5.0, 89.0), (4.5, 81.5)] {
    touch_with_mouse(tab, x, y)
    expect stages(tab) == ["Daylight 100%", "Disc 1 50% halved"]
    expect tab.is_visible("at patch D, which wants 49–51%")
    tab.click("Close the side view")
  }

  follow_hints(tab)
  touch_with_mouse(tab, 4.5, 81.5)
  expect stages(tab) == ["Daylight 100%", "Disc 1 50% halved", "Disc 2 0% crossed"]
}
