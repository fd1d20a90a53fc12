// Playing a friend's sign that has a spare. Its large disc is number 1, and its small one number 4.
import test_tabs { BrowserTab, css, open_tab }
import ./browsing { black, color_of, cream, follow_hints, hanging, on_sill, rose }
import ./sent_links { spare_heart }

with test_tabs

const address = "/?sign={spare_heart.trim()}"

const first_sill: List<Text> = [
  "Disc 1 grain 90°", "Star 2 grain 105°", "Heart 3 grain 120°", "Disc 4 grain 165°",
]

const with_heart: List<Text> = ["Disc 1 grain 0°", "Heart 3 grain 30°", "Disc 4 grain 90°"]

// Leaves the window `with_heart`.
fn hang_heart_for_star() -> BrowserTab {
  tab = open_tab(address)
  tab.set_reduced_motion(true)
  for (film, steps) in [("Disc 1", 6), ("Heart 3", 6), ("Disc 4", 5)] {
    tab.click("Hang {film}")
    for _ in 0..steps { tab.press("left") }
  }

  tab
}

test "a link with a spare opens bare, and the sender's picture doesn't have the spare" {
  tab = open_tab(address)
  expect tab.is_visible("3 free hooks") and tab.count(css(".hook")) == 3
  expect hanging(tab).is_empty() and on_sill(tab) == first_sill
  expect tab.texts(css(".patch"))
    == ["A wants 11–14% 100% too bright", "B wants 49–51% 100% too bright"]
  expect color_of(tab, 0, 0) == cream and color_of(tab, 0, 0, within: ".across") == rose
  expect color_of(tab, 24, -28, within: ".across") == black
}

test "with every hook taken nothing more is hung, and a reload and another tab show that window" {
  set_time_limit(2m)
  other = open_tab(address)
  expect not other.has_text(css(".sill"), "No hook is free.")
  tab = hang_heart_for_star()
  expect tab.texts(css(".patch"))[0] == "A wants 11–14% 9.4% too dark"
  expect tab.is_disabled("Hang Star 2") and tab.has_text(css(".sill"), "No hook is free.")
  for key in ["2", "h"] { tab.press(key) }
  expect hanging(tab) == with_heart
  tab.click("Undo")
  expect hanging(tab)[2] == "Disc 4 grain 105°"
  tab.click("Redo")
  tab.reload()
  for it in [tab, other] {
    expect hanging(it) == with_heart and on_sill(it) == ["Star 2 grain 105°"]
  }
}

test "hints put the spare on the sill, hang the missing film last, and go on to light the sign" {
  set_time_limit(2m)
  tab = hang_heart_for_star()
  tab.click("Hint")
  expect tab.texts(css(".hint span")) == ["Put Heart 3 on the sill."]
  tab.click("Show me")
  expect on_sill(tab) == ["Star 2 grain 105°", "Heart 3 grain 30°"]
  expect tab.texts(css(".reading"))[0] == "0%"
  tab.click("Hint")
  expect tab.texts(css(".hint span")) == ["Hang Star 2."]
  expect tab.attribute("Star 2", "aria-pressed") == "true"
  tab.click("Show me")
  expect hanging(tab) == ["Disc 1 grain 0°", "Disc 4 grain 90°", "Star 2 grain 105°"]
  follow_hints(tab)
  expect tab.is_visible("The sign is lit!")
  tab.click("Start over")
  expect hanging(tab).is_empty() and on_sill(tab) == first_sill and tab.is_disabled("Start over")
}

test "a window that meets the bands passes, even with a spare hung or a hook free" {
  set_time_limit(2m)
  tab = hang_heart_for_star()
  tab.click("Turn Heart 3 clockwise")
  expect tab.is_visible("The sign is lit!")
  for button in ["Undo", "Put Heart 3 on the sill"] { tab.click(button) }
  expect not tab.is_visible("The sign is lit!")
  for _ in 0..2 { tab.click("Turn Disc 4 counterclockwise") }
  expect tab.is_visible("The sign is lit!") and tab.is_visible("1 free hook")
}

test "a save with more films hanging than there are hooks opens as the bare window" {
  set_time_limit(2m)
  tab = hang_heart_for_star()
  saved = tab.stored(:local, "mailbox") else panic("nothing was saved")
  all_hanging = saved.replace(`],"sill":[`, ",")
  expect all_hanging != saved
  tab.store(:local, "mailbox", all_hanging)
  tab.reload()
  expect hanging(tab).is_empty() and on_sill(tab) == first_sill
}

test "two tabs that both want the last hook don't both get it" {
  first = open_tab(address)
  second = open_tab(address)
  first.click("Hang Disc 1")
  second.click("Hang Disc 4")
  second.click("Hint")
  first.click("Hang Heart 3")
  expect second.count(css(".hint")) == 0 and second.is_disabled("Hang Star 2")
  second.press("h")
  expect hanging(first) == hanging(second) and on_sill(first) == ["Star 2 grain 105°"]
}
