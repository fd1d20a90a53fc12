// On a phone, the glass stays in sight while the controls scroll.
import test_tabs { css, wait }
import ../browsing { film_names, hanging_names }
import ../screens { open_screen }

with test_tabs

test "the whole glass is in sight with the last film, a hint, and the last patch's side view" {
  set_time_limit(3m)
  (width, height) = each((390, 800), (360, 640), (800, 390))
  (morning, last_film, last_patch) = each((11, "Petal 7", "#patch-H"), (18, "Disc 5", "#patch-I"))
  phone = open_screen("/?morning={morning}", width, height)
  tab = phone.tab
  turn = "Turn {last_film} clockwise"
  tab.click(turn)
  expect phone.shows_controls([turn])
  tab.click("Hint")
  expect phone.shows_controls(["Hint", css(".hint")])
  tab.click(css(last_patch))
  expect phone.shows_controls([css(last_patch), css(".side-view")])

  // The side view stays open, and mustn't hide them either.
  tab.press_in(turn, "enter")
  expect phone.shows_controls([turn, css(".side-view")])
  tab.click("Hint")
  expect phone.shows_controls(["Hint", css(".hint"), css(".side-view")])
}

test "a side view doesn't open over the row that was pressed, even just below the glass" {
  set_time_limit(2m)
  phone = open_screen("/?morning=11", 360, 640)
  phone.tab.scroll_by(css("html"), 0, 2000)
  expect phone.shows_controls([css("#patch-A"), css("#patch-H")])
  phone.tab.click(css("#patch-A"))
  expect phone.shows_controls([css("#patch-A"), css(".side-view")])
}

test "the whole glass is in sight while films are hung, reordered and put on the sill" {
  set_time_limit(2m)
  phone = open_screen("/?morning=18", 390, 800)
  tab = phone.tab
  tab.click("Hang Heart 7")
  expect phone.shows_controls(["Hang Heart 6"])
  tab.focus("Move Heart 7")
  for key in ["space", "up", "up", "up", "space"] { tab.press(key) }
  expect hanging_names(tab)[0] == "Heart 7"
  expect phone.shows_controls(["Move Heart 7"])
  tab.click("Put Disc 5 on the sill")
  expect phone.shows_controls(["Put Heart 4 on the sill"])
}

test "a finger can drag the last of seven films to the top, with the whole glass in sight" {
  set_time_limit(2m)
  phone = open_screen("/?morning=11", 390, 800)
  tab = phone.tab
  tab.scroll_by(css("html"), 0, tab.bounding_box("Move Petal 1").y - 400.0)
  expect phone.shows_controls(["Move Petal 1", "Move Petal 7"])
  rise = tab.bounding_box("Move Petal 7").y - tab.bounding_box("Move Petal 1").y
  tab.finger_down("Move Petal 7", 10, 10)
  wait(600ms)
  for step in 1..=6 {
    tab.finger_move(css(".films ul"), 20, rise * F64(6 - step) / 6.0 + 10.0)
  }

  tab.finger_up()
  expect film_names(tab)[0] == "Petal 7"
  expect phone.shows_controls(["Move Petal 7"])
}
