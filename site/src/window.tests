// How the glass is painted, and how a drag turns a film.
import test_tabs { css, open_tab, wait }
import ./browsing {
  black, color_of, cream, film_names, films, gold, guide_color, move_mouse, orange, press_mouse,
  put_finger, rose, slide_finger,
}
import ./light { daylight }
import ./mornings
import ./paint/colors { shade }
import ./pane { Pane }
import ./sign { Spot, measure }

with test_tabs

test "the glass is painted in the actual stacking order" {
  tab = open_tab("/?morning=3")
  expect color_of(tab, 0, 0) == black
  tab.drag("Move Star 3", "Move Disc 2")
  expect color_of(tab, 0, 0) == rose and color_of(tab, 0, 60) == black
  expect color_of(tab, 0, 88) == gold and color_of(tab, 90, -90) == cream
  tab.drag("Move Star 3", "Move Disc 1")
  expect film_names(tab) == ["Star 3", "Disc 1", "Disc 2"]
  expect color_of(tab, 0, 0) == black
}

test "dragging a film turns its outline and its grain, as one step to undo" {
  tab = open_tab("/?morning=1")
  expect color_of(tab, 48, -30) == gold
  press_mouse(tab, 0, -30)
  move_mouse(tab, 30, -31)
  expect tab.is_visible("grain 75°")
  move_mouse(tab, 52, -30)
  expect not tab.is_visible("The sign is lit!")
  tab.pointer_up()
  expect tab.is_visible("The sign is lit!") and color_of(tab, 48, -30) == black
  tab.click("Undo")
  expect tab.is_visible("grain 30°") and tab.is_disabled("Undo")
}

test "a disc is turned by its handle" {
  tab = open_tab("/?morning=1")
  press_mouse(tab, 66, 66)
  move_mouse(tab, 80, 46)
  tab.pointer_up()
  expect films(tab) == ["Disc 1 grain 165°", "Heart 2 grain 30°"]
  expect color_of(tab, 0, 0) == orange and tab.attribute("Disc 1", "aria-pressed") == "true"
}

test "a second finger is ignored, and a drag that's interrupted changes nothing" {
  tab = open_tab("/?morning=1")
  put_finger(tab, 0, -30)
  slide_finger(tab, 80, 0)
  put_finger(tab, 0, 80, finger: 2)
  slide_finger(tab, -30, 0, finger: 2)
  tab.finger_up(finger: 2)
  expect films(tab) == ["Disc 1 grain 0°", "Heart 2 grain 120°"]
  tab.cancel_touch()
  expect tab.is_visible("grain 30°") and tab.is_disabled("Undo")
}

test "all over a muddle of seven films, the glass has the shade that the rules give" {
  tab = open_tab("/?morning=11")
  wait(400ms)
  pane = Pane(mornings.numbered(11).start)
  glass = css(".frame .glass")
  scale = tab.bounding_box(glass).width / 200.0
  for y in -90..91 by 12 {
    for x in -90..91 by 12 {
      reading = measure(pane, Spot(x, y))
      if reading.darkest != reading.brightest or reading.darkest == daylight { continue }
      color = tab.color_at(glass, F64(x + 100) * scale, F64(y + 100) * scale)
      expect "rgb({color.r} {color.g} {color.b})" == shade(reading.darkest)
    }
  }
}

test "a patch's ring turns from white to green when its light is right" {
  tab = open_tab("/?morning=3")
  (right, wrong) = (guide_color(tab, -3, 88), guide_color(tab, 27, 42))
  expect right.g - right.r > 50 and wrong.r > 150 and (wrong.g - wrong.r).abs() < 5
}
