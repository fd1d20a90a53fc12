// The sill and its spares, first in a puzzle and then in the workshop.
import test_tabs { BrowserTab, css, open_tab }
import ./browsing {
  black, color_of, cream, films, follow_hints, hanging, hanging_names, move_mouse, on_sill,
  press_mouse, rose, stages, touch_with_mouse,
}
import ./sent_links { disc_to_leaf, house_to_cat, petal_to_fish, spare_heart, touching_an_edge }

with test_tabs

// A friend's sign that has a spare. Its large disc is number 1, and its small one number 4.
const spare_link = "/?sign={spare_heart.trim()}"

const first_sill: List<Text> = [
  "Disc 1 grain 90°", "Star 2 grain 105°", "Heart 3 grain 120°", "Disc 4 grain 165°",
]

const with_heart: List<Text> = ["Disc 1 grain 0°", "Heart 3 grain 30°", "Disc 4 grain 90°"]

// Leaves the window `with_heart`.
fn hang_heart_for_star() -> BrowserTab {
  tab = open_tab(spare_link)
  tab.set_reduced_motion(true)
  for (film, steps) in [("Disc 1", 6), ("Heart 3", 6), ("Disc 4", 5)] {
    tab.click("Hang {film}")
    for _ in 0..steps { tab.press("left") }
  }

  tab
}

test "a link with a spare opens bare, and the sender's picture doesn't have the spare" {
  tab = open_tab(spare_link)
  expect tab.is_visible("3 free hooks") and tab.count(css(".hook")) == 3
  expect hanging(tab).is_empty() and on_sill(tab) == first_sill
  expect tab.texts(css(".patch"))
    == ["A wants 11–14% 100% too bright", "B wants 49–51% 100% too bright"]
  expect color_of(tab, 0, 0) == cream and color_of(tab, 0, 0, within: ".across") == rose
  expect color_of(tab, 24, -28, within: ".across") == black
}

test "with every hook taken nothing more is hung, and a reload and another tab show that window" {
  set_time_limit(2m)
  other = open_tab(spare_link)
  expect not other.has_text(css(".sill"), "No hook is free.")
  tab = hang_heart_for_star()
  expect tab.texts(css(".patch"))[0] == "A wants 11–14% 9.4% too dark"
  expect tab.is_disabled("Hang Star 2") and tab.has_text(css(".sill"), "No hook is free.")
  for key in ["2", "h"] { tab.press(key) }
  expect hanging(tab) == with_heart
  tab.click("Undo")
  expect hanging(tab)[2] == "Disc 4 grain 105°"
  tab.click("Redo")
  tab.reload()
  for it in [tab, other] {
    expect hanging(it) == with_heart and on_sill(it) == ["Star 2 grain 105°"]
  }
}

test "hints put the spare on the sill, hang the missing film last, and go on to light the sign" {
  set_time_limit(2m)
  tab = hang_heart_for_star()
  tab.click("Hint")
  expect tab.texts(css(".hint span")) == ["Put Heart 3 on the sill."]
  tab.click("Show me")
  expect on_sill(tab) == ["Star 2 grain 105°", "Heart 3 grain 30°"]
  expect tab.texts(css(".reading"))[0] == "0%"
  tab.click("Hint")
  expect tab.texts(css(".hint span")) == ["Hang Star 2."]
  expect tab.attribute("Star 2", "aria-pressed") == "true"
  tab.click("Show me")
  expect hanging(tab) == ["Disc 1 grain 0°", "Disc 4 grain 90°", "Star 2 grain 105°"]
  follow_hints(tab)
  expect tab.is_visible("The sign is lit!")
  tab.click("Start over")
  expect hanging(tab).is_empty() and on_sill(tab) == first_sill and tab.is_disabled("Start over")
}

test "a window that meets the bands passes, even with a spare hung or a hook free" {
  set_time_limit(2m)
  tab = hang_heart_for_star()
  tab.click("Turn Heart 3 clockwise")
  expect tab.is_visible("The sign is lit!")
  for button in ["Undo", "Put Heart 3 on the sill"] { tab.click(button) }
  expect not tab.is_visible("The sign is lit!")
  for _ in 0..2 { tab.click("Turn Disc 4 counterclockwise") }
  expect tab.is_visible("The sign is lit!") and tab.is_visible("1 free hook")
}

test "a save with more films hanging than there are hooks opens as the bare window" {
  set_time_limit(2m)
  tab = hang_heart_for_star()
  saved = tab.stored(:local, "mailbox") else panic("nothing was saved")
  all_hanging = saved.replace(`],"sill":[`, ",")
  expect all_hanging != saved
  tab.store(:local, "mailbox", all_hanging)
  tab.reload()
  expect hanging(tab).is_empty() and on_sill(tab) == first_sill
}

test "two tabs that both want the last hook don't both get it" {
  first = open_tab(spare_link)
  second = open_tab(spare_link)
  first.click("Hang Disc 1")
  second.click("Hang Disc 4")
  second.click("Hint")
  first.click("Hang Heart 3")
  expect second.count(css(".hint")) == 0 and second.is_disabled("Hang Star 2")
  second.press("h")
  expect hanging(first) == hanging(second) and on_sill(first) == ["Star 2 grain 105°"]
}

test "the thirteenth sign lights when the right film is hung, and then moved between the others" {
  tab = open_tab("/?morning=13")
  expect hanging(tab) == ["Leaf 1 grain 0°", "Disc 2 grain 90°"] and tab.is_visible("1 free hook")
  expect tab.texts(css(".patch"))[4] == "E wants 11–14% 0% too dark"
  tab.click("Hang Star 4")
  expect tab.texts(css(".patch"))[4] == "E wants 11–14% 0% too dark"
  tab.drag("Move Star 4", "Move Disc 2")
  expect tab.is_visible("The sign is lit!")
  for _ in 0..2 { tab.click("Undo") }
  expect on_sill(tab) == ["Heart 3 grain 45°", "Star 4 grain 45°"] and tab.is_disabled("Undo")
}

test "putting a film on the sill in the middle of its drag ends the drag" {
  tab = open_tab("/?morning=13")
  press_mouse(tab, 0, -20)
  move_mouse(tab, 20, 0)
  expect hanging(tab)[1] == "Disc 2 grain 0°"
  tab.press("h")
  tab.pointer_up()
  expect on_sill(tab)[0] == "Disc 2 grain 90°"
  tab.click("Undo")
  expect tab.is_disabled("Undo") and tab.is_disabled("Start over")
}

test "a sign without spares has no sill, and H does nothing there" {
  set_time_limit(2m)
  links = [disc_to_leaf, petal_to_fish, house_to_cat, touching_an_edge]
  tab = open_tab("/")
  for address in links.map(it => "/?sign={it.trim()}") + ["/?morning=3"] {
    tab.visit(address)
    before = hanging(tab)
    for key in ["h", "1", "h"] { tab.press(key) }
    expect hanging(tab) == before and tab.is_disabled("Undo")
    expect tab.count(css(".sill, .hooks, .to-sill")) == 0
  }
}

// Cuts a star between crossed discs in the workshop, with two patches, and a heart that still
// hangs.
fn cut_star_and_heart() -> BrowserTab {
  tab = open_tab("/?view=workshop")
  tab.set_reduced_motion(true)
  tab.click("Clear")
  for (shape, grain) in [("disc", 0), ("disc", 6), ("star", 3), ("heart", 2)] {
    tab.click("Add a {shape}")
    tab.type("Grain", "{grain}")
  }

  for key in ["3", "w"] { tab.press(key) }
  for y in [0.0, 70.0] {
    touch_with_mouse(tab, 0, y)
    tab.click("Mark this spot")
  }

  tab
}

test "a film on the workshop's sill changes no band, side view or pixel, also after a reload" {
  set_time_limit(2m)
  tab = cut_star_and_heart()
  expect tab.texts(css(".marks li")) == ["A 2–5%", "B 49–51%"]
  tab.click("Put Heart 4 on the sill")
  for _ in 0..2 {
    expect tab.texts(css(".marks li")) == ["A 11–14%", "B 49–51%"]
    expect on_sill(tab) == ["Heart 4 grain 30°"] and color_of(tab, 0, 0) == rose
    touch_with_mouse(tab, 0, 0)
    expect stages(tab)[1..] == ["Disc 1 50% halved", "Star 3 25% 45° off", "Disc 2 12.5% 45° off"]
    tab.reload()
  }

  // The tests above play this link.
  tab.click("Send it")
  expect tab.value("Link").ends_with("?sign={spare_heart.trim()}")
}

test "a sign with spares is a puzzle once a film hangs over a patch" {
  set_time_limit(2m)
  tab = cut_star_and_heart()
  for number in 1..=4 {
    for key in ["{number}", "h"] { tab.press(key) }
  }

  tab.click("Send it")
  expect tab.is_visible("It isn't a puzzle yet") and not tab.is_visible("Link")
  expect tab.has_text(css("dialog p"), "A bare window would light it.")
  tab.press("escape")
  for button in ["Hang Disc 1", "Send it", "Try it"] { tab.click(button) }
  expect tab.is_visible("1 free hook") and on_sill(tab).size == 4
  tab.back()
  for spare in ["Disc 2", "Star 3", "Heart 4"] {
    tab.click(spare)
    tab.click("Throw away")
  }

  tab.click("Send it")
  expect hanging(tab) == ["Disc 1 grain 0°"] and on_sill(tab).is_empty()
  expect tab.is_visible("It isn't a puzzle yet")
  expect tab.has_text(css("dialog p"), "A friend would have nothing to do.")
}

test "spares count toward the seven films, hooks never run out, and Clear empties the sill" {
  tab = open_tab("/?view=workshop")
  for film in ["Leaf 3", "Sun 1"] { tab.click("Put {film} on the sill") }
  for _ in 0..3 { tab.click("Add a star") }
  expect tab.is_disabled("Add a star") and tab.count(css(".hooks")) == 0
  expect tab.texts(css(".sill .film b")) == ["Sun 1", "Leaf 3"]
  for film in ["Leaf 3", "Sun 1"] { tab.click("Hang {film}") }
  expect hanging_names(tab) == ["Leaf 2", "Disc 4", "Star 5", "Star 6", "Star 7", "Leaf 3", "Sun 1"]
  for button in ["Undo", "Clear"] { tab.click(button) }
  expect films(tab).is_empty()
  tab.click("Undo")
  expect on_sill(tab) == ["Sun 1 grain 0°"]
}

test "a spare can be chosen, but not turned, reordered or recut" {
  tab = open_tab("/?view=workshop")
  tab.press_in("Size", "h")
  saved = tab.stored(:local, "draft")
  for key in ["1", "4", "left", "right", "right", "w", "s"] { tab.press(key) }
  expect tab.attribute("Disc 4", "aria-pressed") == "true" and tab.stored(:local, "draft") == saved
  sliders = ["Size", "Grain", "Across", "Up"]
  expect sliders.all(it => tab.is_disabled(it))
  tab.press("h")
  expect sliders.all(it => tab.is_enabled(it)) and on_sill(tab).is_empty()
}

test "the help says what H does" {
  tab = open_tab("/")
  tab.click("How it works")
  expect tab.has_text(css(".help"), "and H hangs it or puts it on the sill.")
}
