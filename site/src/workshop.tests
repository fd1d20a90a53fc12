// Cutting films and marking patches.
import test_tabs { BrowserTab, css, open_tab }
import ./browsing {
  color_of, cream, film_names, films, gold, move_mouse, orange, press_mouse, touch_with_mouse,
}

with test_tabs

fn open_bare_workshop() -> BrowserTab {
  tab = open_tab("/")
  tab.click("Cut your own")
  tab.click("Clear")
  tab
}

test "a film is cut, sized, given a grain and carried, and is still there after a reload" {
  tab = open_bare_workshop()
  expect tab.is_visible("The window is bare. Choose a shape to begin.")
  tab.click("Add a disc")
  tab.click("Add a square")
  expect tab.is_visible("grain 30°")
  tab.type("Size", "20")
  tab.type("Grain", "3")
  press_mouse(tab, 0, 5)
  move_mouse(tab, 40, 5)
  tab.pointer_up()
  tab.reload()
  expect films(tab) == ["Disc 1 grain 0°", "Square 2 grain 45°"]
  expect color_of(tab, 40, 0) == orange and color_of(tab, 20, 0) == gold
}

test "each slider shows its value, whether the film is slid, turned, carried or on the sill" {
  tab = open_bare_workshop()
  tab.click("Add a heart")
  expect tab.texts(css(".slider span")) == ["90", "0°", "0", "0"]
  tab.type("Size", "64")
  tab.type("Grain", "7")
  tab.click("Turn Heart 1 clockwise")
  press_mouse(tab, 0, 5)
  move_mouse(tab, -30, -15)
  tab.pointer_up()
  expect tab.texts(css(".slider span")) == ["64", "120°", "-30", "20"]
  tab.press("h")
  expect tab.texts(css(".slider span")) == ["64", "120°", "-30", "20"]
}

test "a film can't be carried out of the window" {
  tab = open_bare_workshop()
  tab.click("Add a disc")
  press_mouse(tab, 0, 0)
  move_mouse(tab, 200, 0)
  tab.pointer_up()
  expect color_of(tab, -5, 0) == gold and color_of(tab, -15, 0) == cream
}

test "a window holds seven films, and a number is free again once its film is thrown away" {
  tab = open_tab("/?view=workshop")
  for _ in 0..3 { tab.click("Add a star") }
  expect tab.is_disabled("Add a star")
  tab.click("Leaf 2")
  tab.click("Throw away")
  tab.click("Add a cat")
  expect film_names(tab) == ["Sun 1", "Leaf 3", "Disc 4", "Star 5", "Star 6", "Star 7", "Cat 2"]
}

test "a spot is marked only once, and its band follows the films" {
  tab = open_tab("/?view=workshop")
  expect tab.is_disabled("Mark this spot")
  touch_with_mouse(tab, 50, 0)
  tab.click("Mark this spot")
  expect tab.texts(css(".marks li")) == ["A 0–1%"] and tab.is_disabled("Mark this spot")
  tab.click("Turn Disc 4 clockwise")
  expect tab.texts(css(".marks li")) == ["A 2–5%"]
  tab.click("Unmark patch A")
  expect tab.count(css(".marks li")) == 0
  tab.click("Undo")
  expect tab.texts(css(".marks li")) == ["A 2–5%"]
}

test "patches are at least 10 units apart, and there are at most eight" {
  set_time_limit(2m)
  tab = open_tab("/?view=workshop")
  touch_with_mouse(tab, 0, 0)
  tab.click("Mark this spot")
  touch_with_mouse(tab, -9, 0)
  expect tab.is_disabled("Mark this spot")
  for i in 1..=7 {
    touch_with_mouse(tab, F64(-10 * i), 0)
    expect tab.is_enabled("Mark this spot")
    tab.click("Mark this spot")
  }

  touch_with_mouse(tab, 50, 50)
  buttons = ["Mark this spot", "Choose for me"]
  expect tab.is_visible("8 of 8") and buttons.all(it => tab.is_disabled(it))
  tab.click("Unmark patch A")
  expect buttons.all(it => tab.is_enabled(it))
}
