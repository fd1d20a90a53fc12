// The workshop's sill.
import test_tabs { BrowserTab, css, open_tab }
import ./browsing {
  color_of, films, hanging, hanging_names, on_sill, rose, stages, touch_with_mouse,
}
import ./sent_links { spare_heart }

with test_tabs

// A star between crossed discs, with two patches, and a heart that's still hanging.
fn cut_star_and_heart() -> BrowserTab {
  tab = open_tab("/?view=workshop")
  tab.set_reduced_motion(true)
  tab.click("Clear")
  for (shape, grain) in [("disc", 0), ("disc", 6), ("star", 3), ("heart", 2)] {
    tab.click("Add a {shape}")
    tab.type("Grain", "{grain}")
  }

  for key in ["3", "w"] { tab.press(key) }
  for y in [0.0, 70.0] {
    touch_with_mouse(tab, 0, y)
    tab.click("Mark this spot")
  }

  tab
}

test "a film on the workshop's sill changes no band, side view or pixel, also after a reload" {
  set_time_limit(2m)
  tab = cut_star_and_heart()
  expect tab.texts(css(".marks li")) == ["A 2–5%", "B 49–51%"]
  tab.click("Put Heart 4 on the sill")
  for _ in 0..2 {
    expect tab.texts(css(".marks li")) == ["A 11–14%", "B 49–51%"]
    expect on_sill(tab) == ["Heart 4 grain 30°"] and color_of(tab, 0, 0) == rose
    touch_with_mouse(tab, 0, 0)
    expect stages(tab)[1..] == ["Disc 1 50% halved", "Star 3 25% 45° off", "Disc 2 12.5% 45° off"]
    tab.reload()
  }

  // spares.tests plays this link.
  tab.click("Send it")
  expect tab.value("Link").ends_with("?sign={spare_heart.trim()}")
}

test "a sign with spares is a puzzle once a film hangs over a patch" {
  set_time_limit(2m)
  tab = cut_star_and_heart()
  for number in 1..=4 {
    for key in ["{number}", "h"] { tab.press(key) }
  }

  tab.click("Send it")
  expect tab.is_visible("It isn't a puzzle yet") and not tab.is_visible("Link")
  expect tab.has_text(css("dialog p"), "A bare window would light it.")
  tab.press("escape")
  for button in ["Hang Disc 1", "Send it", "Try it"] { tab.click(button) }
  expect tab.is_visible("1 free hook") and on_sill(tab).size == 4
  tab.back()
  for spare in ["Disc 2", "Star 3", "Heart 4"] {
    tab.click(spare)
    tab.click("Throw away")
  }

  tab.click("Send it")
  expect hanging(tab) == ["Disc 1 grain 0°"] and on_sill(tab).is_empty()
  expect tab.is_visible("It isn't a puzzle yet")
  expect tab.has_text(css("dialog p"), "A friend would have nothing to do.")
}

test "spares count toward the seven films, hooks never run out, and Clear empties the sill" {
  tab = open_tab("/?view=workshop")
  for film in ["Leaf 3", "Sun 1"] { tab.click("Put {film} on the sill") }
  for _ in 0..3 { tab.click("Add a star") }
  expect tab.is_disabled("Add a star") and tab.count(css(".hooks")) == 0
  expect tab.texts(css(".sill .film b")) == ["Sun 1", "Leaf 3"]
  for film in ["Leaf 3", "Sun 1"] { tab.click("Hang {film}") }
  expect hanging_names(tab) == ["Leaf 2", "Disc 4", "Star 5", "Star 6", "Star 7", "Leaf 3", "Sun 1"]
  for button in ["Undo", "Clear"] { tab.click(button) }
  expect films(tab).is_empty()
  tab.click("Undo")
  expect on_sill(tab) == ["Sun 1 grain 0°"]
}

test "a spare can be chosen, but not turned, reordered or recut" {
  tab = open_tab("/?view=workshop")
  tab.press_in("Size", "h")
  saved = tab.stored(:local, "draft")
  for key in ["1", "4", "left", "right", "right", "w", "s"] { tab.press(key) }
  expect tab.attribute("Disc 4", "aria-pressed") == "true" and tab.stored(:local, "draft") == saved
  sliders = ["Size", "Grain", "Across", "Up"]
  expect sliders.all(it => tab.is_disabled(it))
  tab.press("h")
  expect sliders.all(it => tab.is_enabled(it)) and on_sill(tab).is_empty()
}

test "the help says what H does" {
  tab = open_tab("/")
  tab.click("How it works")
  expect tab.has_text(css(".help"), "and H hangs it or puts it on the sill.")
}
