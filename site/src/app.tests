// Which screen an address opens, and going from one to another.
import test_tabs { css, open_tab }
import ./browsing { film_names, follow_hints, move_mouse, press_mouse, window_shown }

with test_tabs

test "the next morning has its own films, and nothing to undo" {
  tab = open_tab("/?morning=1")
  for _ in 0..4 { tab.click("Turn Heart 2 clockwise") }
  tab.click("Next morning")
  expect tab.texts(css("h1")) == ["Fair winds"] and tab.is_disabled("Undo")
  expect film_names(tab) == ["Disc 1", "Sail 2", "Sail 3", "Hull 4"]
  tab.back()
  expect tab.is_visible("The sign is lit!")
}

test "going back in the middle of a drag carries no film, hint or undo step to the other puzzle" {
  tab = open_tab("/?morning=1")
  follow_hints(tab)
  tab.click("Next morning")
  tab.click("Turn Sail 2 clockwise")
  left = window_shown(tab)
  tab.click("Hint")
  press_mouse(tab, 0, -30)
  move_mouse(tab, 40, -30)
  tab.back()
  tab.pointer_up()
  expect tab.is_disabled("Undo") and tab.is_visible("The sign is lit!")
  tab.forward()
  expect window_shown(tab) == left and tab.is_disabled("Undo") and tab.count(css(".hint")) == 0
}

test "an address with no such morning opens the one that's due" {
  tab = open_tab("/?morning={each("0", "19", "tea")}")
  expect tab.texts(css("h1")) == ["Good morning"]
}

test "each screen has its title, and a sign in the address outranks a view, and that a morning" {
  tab = open_tab("/?morning=3")
  expect tab.title() == "Out of the dark · Signals in the Window"
  tab.visit("/?morning=3&view=street")
  expect tab.title() == "Mornings · Signals in the Window" and tab.is_visible("Eighteen mornings")
  tab.visit("/?view=workshop")
  expect tab.title() == "Cut your own · Signals in the Window"
  tab.visit("/?view=workshop&sign=x")
  expect tab.title() == "A torn sign · Signals in the Window"
  tab.click("See what your neighbor has put up")
  expect tab.texts(css("h1")) == ["Good morning"]
}

test "the title in the top bar leads from the street to the morning that's due" {
  tab = open_tab("/?morning=1")
  for _ in 0..4 { tab.press("right") }
  for link in ["Mornings", "Signals in the Window"] { tab.click(link) }
  expect tab.texts(css("h1")) == ["Fair winds"]
}

test "the page survives someone who presses anything" {
  set_time_limit(5m)
  open_tab(each("/?morning=5", "/?morning=15", "/?view=workshop")).run_random_steps(50)
}
