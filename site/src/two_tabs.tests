// Tabs of one browser that are open at the same time.
import random
import test_tabs { css, open_tab }
import ./browsing { film_names, films }
import ./sent_links { house_to_cat }

with test_tabs

test "two tabs show one window, whoever moves and however, and neither undoes the other's move" {
  set_time_limit(5m)
  address = each("/?morning=5", "/?view=workshop", "/?sign={house_to_cat.trim()}")
  tabs = [open_tab(address), open_tab(address)]
  for tab in tabs { tab.set_reduced_motion(true) }
  var rng = random.new(4)
  for _ in 0..12 {
    who = rng.below(2)
    before = films(tabs[who])
    tabs[who].press("{rng.between(1, 4)}")
    tabs[who].press(["left", "right", "w", "s", "ctrl+z"][rng.below(5)])
    after = films(tabs[who])
    expect films(tabs[1 - who]) == after
    if after != before { expect tabs[1 - who].is_disabled("Undo") }
  }
}

test "a move in one tab doesn't erase what another has done to the same morning" {
  first = open_tab("/?morning=1")
  second = open_tab("/?morning=1")
  for _ in 0..2 { first.click("Turn Heart 2 clockwise") }
  second.click("Turn Disc 1 clockwise")
  first.reload()
  expect films(first) == ["Disc 1 grain 15°", "Heart 2 grain 60°"]
}

test "a hint outlasts another tab's move in another morning, but not one in the same morning" {
  (first, second) = (open_tab("/?morning=2"), open_tab("/?morning=2"))
  third = open_tab("/?morning=3")
  first.click("Hint")
  expect first.texts(css(".hint span")) == ["Turn Disc 1 counterclockwise by 30°."]
  third.press("right")
  expect first.texts(css(".hint span")) == ["Turn Disc 1 counterclockwise by 30°."]
  second.press("right")
  expect first.count(css(".hint")) == 0
  expect films(first)[3] == "Hull 4 grain 150°" and first.is_disabled("Undo")
}

test "two tabs that take turns on different mornings both keep their windows" {
  first = open_tab("/?morning=1")
  second = open_tab("/?morning=3")
  first.click("Turn Heart 2 clockwise")
  for key in ["1", "s"] { second.press(key) }
  first.click("Turn Heart 2 clockwise")
  second.click("Turn Star 3 clockwise")
  first.reload()
  second.reload()
  expect films(first) == ["Disc 1 grain 0°", "Heart 2 grain 60°"]
  expect films(second) == ["Disc 2 grain 90°", "Disc 1 grain 0°", "Star 3 grain 60°"]
}

test "the street shows the signs that two tabs have lit at the same time" {
  first = open_tab("/?morning=1")
  second = open_tab("/?morning=3")
  for _ in 0..3 { first.click("Turn Heart 2 clockwise") }
  for key in ["space", "up", "space"] { second.press_in("Move Star 3", key) }
  first.click("Turn Heart 2 clockwise")
  first.click("Mornings")
  expect first.is_visible("2 of 18 signs lit. Knock on any door.")
  expect first.texts(css(".glowing .nameplate")) == ["Good morning", "Out of the dark"]
  first.click(css(".house", showing: "Tea?"))
  expect first.texts(css("h1")) == ["Tea?"]
}

test "two tabs work on one draft, and neither can undo the other's work" {
  first = open_tab("/?view=workshop")
  second = open_tab("/?view=workshop")
  first.click("Add a star")
  second.click("Add a moon")
  expect film_names(first)[4..] == ["Star 5", "Moon 6"] and first.is_disabled("Undo")
}
