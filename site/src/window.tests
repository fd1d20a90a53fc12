import test_tabs { css, open_tab }
import ./browsing { black, color_of, cream, gold, in_frame, orange, point, press, rose, window }

with test_tabs

test "the glass is painted in the actual stacking order" {
  tab = open_tab("/?morning=3")
  expect color_of(tab, 0, 0) == black
  tab.drag("Move Star 3", "Move Disc 2")
  expect color_of(tab, 0, 0) == rose and color_of(tab, 0, 60) == black
  expect color_of(tab, 0, 88) == gold and color_of(tab, 90, -90) == cream
  tab.drag("Move Star 3", "Move Disc 1")
  expect tab.texts(css(".film b")) == ["Star 3", "Disc 1", "Disc 2"]
  expect color_of(tab, 0, 0) == black
}

test "dragging a film turns its outline and its grain, as one step to undo" {
  tab = open_tab("/?morning=1")
  expect color_of(tab, 48, -30) == gold
  press(tab, 0, -30)
  point(tab, 30, -31)
  expect tab.is_visible("grain 75°")
  point(tab, 52, -30)
  expect not tab.is_visible("The sign is lit!")
  tab.pointer_up()
  expect tab.is_visible("The sign is lit!") and color_of(tab, 48, -30) == black
  tab.click("Undo")
  expect tab.is_visible("grain 30°") and tab.is_disabled("Undo")
}

test "a disc is turned by its handle" {
  tab = open_tab("/?morning=1")
  press(tab, 66, 66)
  point(tab, 80, 46)
  tab.pointer_up()
  expect tab.texts(css(".film")) == ["Disc 1 grain 165°", "Heart 2 grain 30°"]
  expect color_of(tab, 0, 0) == orange and tab.attribute("Disc 1", "aria-pressed") == "true"
}

test "a second finger is ignored, and a drag that's interrupted changes nothing" {
  tab = open_tab("/?morning=1")
  (middle, above) = in_frame(tab, 0, -30)
  (beside, _) = in_frame(tab, 80, 0)
  tab.finger_down(css(window), middle, above)
  tab.finger_move(css(window), beside, middle)
  tab.finger_down(css(window), middle, beside, finger: 2)
  tab.finger_move(css(window), above, middle, finger: 2)
  tab.finger_up(finger: 2)
  expect tab.texts(css(".film")) == ["Disc 1 grain 0°", "Heart 2 grain 120°"]
  tab.cancel_touch()
  expect tab.is_visible("grain 30°") and tab.is_disabled("Undo")
}
