// Lighting a morning's sign, and what the page says on the way.
import test_tabs { css, open_tab }
import ./browsing {
  black, color_of, film_names, films, follow_hints, rose, stage_figures, stage_lights,
  touch_with_mouse,
}

with test_tabs

test "the first sign lights on the step that crosses the heart with the disc" {
  tab = open_tab("/")
  expect films(tab) == ["Disc 1 grain 0°", "Heart 2 grain 30°"]
  for _ in 0..4 {
    expect not tab.is_visible("The sign is lit!")
    tab.click("Turn Heart 2 clockwise")
  }

  expect films(tab) == ["Disc 1 grain 0°", "Heart 2 grain 90°"]
  expect tab.texts(css(".patch"))
    == ["A wants 49–51% 50% just right", "B wants 0–1% 0% just right", "C wants 0–1% 0% just right"]
  expect tab.is_visible("The sign is lit!")

  tab.click("Turn Disc 1 counterclockwise")
  expect tab.texts(css(".patch"))[1] == "B wants 0–1% 3.3% too bright"
  expect tab.is_visible("1 of 3 right") and not tab.is_visible("The sign is lit!")
}

test "the README's first sign goes as it says" {
  tab = open_tab("/")
  expect films(tab) == ["Disc 1 grain 0°", "Heart 2 grain 30°"]
  expect tab.texts(css(".patch"))[0] == "A wants 49–51% 37.5% too dark"
  touch_with_mouse(tab, 0, 0)
  expect stage_figures(tab) == ["Daylight", "100%", "Disc 1", "50%", "Heart 2", "37.5%"]
  for (grain, light) in [(45, "25%"), (60, "12.5%"), (75, "3.3%"), (90, "0%")] {
    tab.press("right")
    expect films(tab)[1] == "Heart 2 grain {grain}°" and stage_lights(tab).last() == light
  }

  expect tab.texts(css(".reading")) == ["50%", "0%", "0%"] and tab.is_visible("The sign is lit!")
}

test "dragging the star between the crossed discs lights the third sign" {
  tab = open_tab("/?morning=3")
  expect tab.texts(css(".reading")) == ["0%", "0%", "0%", "50%"]
  tab.drag(css(".film", showing: "Star 3"), css(".film", showing: "Disc 2"))
  expect film_names(tab) == ["Disc 1", "Star 3", "Disc 2"]
  expect tab.texts(css(".reading")) == ["0%", "12.5%", "12.5%", "50%"]
  expect tab.is_visible("The sign is lit!")
}

test "a patch says when it's too dark, and when an edge crosses it" {
  tab = open_tab("/?morning=1")
  expect tab.texts(css(".patch"))[0] == "A wants 49–51% 37.5% too dark"
  tab.visit("/?morning=5")
  expect tab.texts(css(".patch"))[3] == "D wants 11–14% mixed on an edge"
}

test "the neighbor shows the finished sign, and waves only when it's answered" {
  tab = open_tab("/?morning=3")
  expect color_of(tab, 0, 0, within: ".across") == rose and color_of(tab, 0, 0) == black
  expect tab.name_of(css(".facade")) == "The sign in your neighbor's window"
  tab.drag("Move Star 3", "Move Disc 2")
  expect tab.name_of(css(".facade")) == "Your neighbor waves"
}

test "all eighteen mornings can be played through" {
  set_time_limit(10m)
  tab = open_tab("/")
  tab.set_reduced_motion(true)
  for number in 1..=18 {
    follow_hints(tab)
    tab.click(if number < 18 { "Next morning" } else { "See the whole street" })
  }

  tab.visit("/")
  expect tab.is_visible("18 of 18 signs lit. Knock on any door.")
}
