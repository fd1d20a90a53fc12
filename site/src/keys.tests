// The keyboard, and the help that lists its keys.
import random
import test_tabs { BrowserTab, css, open_tab }
import ./browsing {
  film_names, films, move_mouse, press_mouse, stage_films, stage_lights, stages, touch_with_mouse,
}

with test_tabs

test "a film is chosen, turned and moved by the keys, and stops at the ends of the stack" {
  tab = open_tab("/?morning=3")
  for key in ["2", "7", "right", "right", "left", "s", "s"] { tab.press(key) }
  expect films(tab) == ["Disc 1 grain 0°", "Star 3 grain 45°", "Disc 2 grain 105°"]
  tab.press("ctrl+z")
  expect film_names(tab) == ["Disc 1", "Disc 2", "Star 3"]
  for key in ["ctrl+shift+z", "left"] { tab.press(key) }
  expect tab.is_visible("The sign is lit!")
  for _ in 0..3 { tab.press("w") }
  expect film_names(tab) == ["Disc 2", "Disc 1", "Star 3"]
}

test "the keys open the side view, carry it to the edge of the glass, and close it" {
  tab = open_tab("/?morning=1")
  tab.press("shift+up")
  expect stage_lights(tab) == ["100%", "50%", "37.5%"]
  for _ in 0..27 { tab.press("shift+up") }
  expect stage_lights(tab) == ["100%"]
  tab.press("escape")
  expect stages(tab).is_empty()
}

test "a key that's pressed during a drag ends the drag" {
  (key, grain) = each(("escape", "grain 30°"), ("left", "grain 15°"))
  tab = open_tab("/?morning=1")
  press_mouse(tab, 0, -30)
  move_mouse(tab, 30, -31)
  tab.press(key)
  move_mouse(tab, 52, -30)
  tab.pointer_up()
  expect tab.is_visible(grain)
}

test "the help's three films work, and its keys don't reach the window" {
  tab = open_tab("/?morning=1")
  tab.click("How it works")
  expect stage_lights(tab) == ["100%", "50%", "25%", "12.5%"]
  tab.press_in(css(".help input"), "left")
  expect stage_lights(tab) == ["100%", "50%", "37.5%", "9.4%"]
  tab.click("Got it")
  expect tab.is_disabled("Undo")
  tab.press("left")
  expect tab.is_visible("grain 15°")
}

test "the right arrow on the size slider enlarges the film, and doesn't turn it" {
  tab = open_tab("/?view=workshop")
  tab.press_in("Size", "right")
  expect tab.value("Size") == "71" and films(tab)[3] == "Disc 4 grain 90°"
}

test "on every slider in the workshop, each arrow does just what sliding one notch does" {
  set_time_limit(3m)
  tab = open_tab("/?view=workshop")
  tab.set_reduced_motion(true)
  sliders = tab.texts(css("label:has(input[type=range])"))
  expect sliders.has("Size")
  for slider in sliders {
    for (key, notches) in [("left", -1), ("right", 1), ("down", -1), ("up", 1)] {
      start = tab.value(slider).to_int() else panic("a slider has a number")
      tab.type(slider, "{start + notches}")
      slid = tab.stored(:local, "draft")
      tab.press_in(slider, "ctrl+z")
      expect tab.stored(:local, "draft") != slid
      tab.press_in(slider, key)
      expect tab.stored(:local, "draft") == slid
    }
  }
}

test "the keys alone can move a film's pin" {
  tab = open_tab("/?view=workshop")
  tab.press("shift+up")
  expect stage_films(tab).has("Disc 4")
  tab.press_in("Across", "end")
  expect stage_films(tab) == ["Sun 1", "Leaf 2", "Leaf 3"]
}

test "the keys alone can look between their usual steps" {
  // The disc ends at 90, between the steps at 88 and 92.
  tab = open_tab("/?morning=1")
  for _ in 0..=23 { tab.press("shift+up") }
  expect stage_lights(tab) == ["100%"]
  tab.press("ctrl+shift+down")
  expect stage_lights(tab) == ["100%"]
  for _ in 0..2 { tab.press("ctrl+shift+down") }
  expect stage_lights(tab) == ["100%", "50%"]
}

// Presses `more` this many times, or `less` if the count is negative.
fn press_times(tab: BrowserTab, count: Int, less: Str, more: Str) {
  for _ in 0..count.abs() {
    tab.press(if count < 0 { less } else { more })
  }
}

test "wherever the pointer pins a film and marks a patch, the keys can make the same draft" {
  set_time_limit(3m)
  var rng = random.new(each(0..3))
  (pin_x, pin_y) = (rng.between(-20, 20), rng.between(-20, 20))
  (x, y) = (rng.between(-50, 50), rng.between(-50, 50))

  mouse = open_tab("/?view=workshop")
  press_mouse(mouse, 0, 55)
  move_mouse(mouse, 50, 0)
  move_mouse(mouse, F64(pin_x), F64(55 + pin_y))
  mouse.pointer_up()
  touch_with_mouse(mouse, F64(x), F64(y))
  mouse.click("Mark this spot")

  keyboard = open_tab("/?view=workshop", browser: "keyboard")
  keyboard.focus("Across")
  press_times(keyboard, pin_x, "left", "right")
  keyboard.focus("Up")
  press_times(keyboard, pin_y, "up", "down")
  keyboard.press("shift+up")
  press_times(keyboard, x / 4, "shift+left", "shift+right")
  press_times(keyboard, y / 4, "shift+up", "shift+down")
  press_times(keyboard, x % 4, "ctrl+shift+left", "ctrl+shift+right")
  press_times(keyboard, y % 4, "ctrl+shift+up", "ctrl+shift+down")
  keyboard.press_in("Mark this spot", "enter")
  expect keyboard.count(css(".marks li")) == 1
  expect keyboard.stored(:local, "draft") == mouse.stored(:local, "draft")
}
