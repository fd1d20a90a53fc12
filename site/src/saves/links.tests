// The browser remembers progress on the signs that friends have sent.
import test_tabs { BrowserTab, open_tab }
import ../browsing { films, follow_hints, touch_with_mouse }
import ../samples { link_to_discs }
import ../sent_links { house_to_cat }

with test_tabs

// These differ only in their notes, so one's save would fit any of the others.
fn link(number: Int) -> Text { link_to_discs([0, 3], "No. {number}") }

// Returns the films as the turn leaves them.
fn turn_chosen_film(tab: BrowserTab) -> List<Text> {
  before = films(tab)
  tab.press("right")
  expect films(tab) != before
  films(tab)
}

test "each link opens as it was left, and playing them changes no morning and no draft" {
  set_time_limit(2m)
  tab = open_tab("/?morning=1")
  follow_hints(tab)
  tab.click("Cut your own")
  drafted = turn_chosen_film(tab)
  own_work = ["progress", "draft"].map(key => tab.stored(:local, key))

  first = open_tab("/?sign={house_to_cat.trim()}")
  muddle = films(first)
  left = turn_chosen_film(first)
  second = open_tab(link(2))
  follow_hints(second)
  first.reload()
  second.reload()
  expect films(first) == left and not first.is_visible("The sign is lit!")
  expect second.is_visible("The sign is lit!")
  first.click("Start over")
  expect films(first) == muddle
  first.reload()
  expect films(first) == muddle and first.is_disabled("Start over")

  tab.reload()
  expect films(tab) == drafted
  expect ["progress", "draft"].map(key => tab.stored(:local, key)) == own_work
  tab.click("Mornings")
  expect tab.is_visible("1 of 18 signs lit. Knock on any door.")
}

test "a sender who tries a sign again finds it as it was left" {
  set_time_limit(2m)
  tab = open_tab("/?view=workshop")
  drafted = films(tab)
  touch_with_mouse(tab, 0, 0)
  for button in ["Mark this spot", "Send it", "Try it"] { tab.click(button) }
  left = turn_chosen_film(tab)
  tab.back()
  expect films(tab) == drafted
  for button in ["Send it", "Try it"] { tab.click(button) }
  expect films(tab) == left and tab.is_disabled("Undo")
}

test "a move in a 51st link drops the one played longest ago, but only opening a link doesn't" {
  set_time_limit(5m)
  tab = open_tab(link(1))
  tab.set_reduced_motion(true)
  muddle = films(tab)
  expect tab.stored(:local, "mailbox") is none
  moved_once = turn_chosen_film(tab)
  for number in 2..=50 {
    tab.visit(link(number))
    expect turn_chosen_film(tab) == moved_once
  }

  tab.visit(link(1))
  moved_twice = turn_chosen_film(tab)
  full = tab.stored(:local, "mailbox") else panic("nothing was saved")
  for number in [2, 51] {
    tab.visit(link(number))
    touch_with_mouse(tab, 0, 20)
    expect tab.stored(:local, "mailbox") == full
  }

  _ = turn_chosen_film(tab)
  for (number, left) in [(2, muddle), (1, moved_twice), (3, moved_once), (51, moved_once)] {
    tab.visit(link(number))
    expect films(tab) == left
  }
}

test "tabs on two links keep their own windows and steps to undo, even when nothing can be saved" {
  first = open_tab(link(1))
  second = open_tab(link(2))
  muddle = films(first)
  moved_once = turn_chosen_film(first)
  expect turn_chosen_film(second) == moved_once
  first.set_storage_full(each(false, true))
  _ = turn_chosen_film(first)
  for _ in 0..2 { first.click("Undo") }
  second.reload()
  expect films(first) == muddle and films(second) == moved_once
}

test "a link whose save is spoiled begins afresh and is saved again, and costs no other its window" {
  set_time_limit(2m)
  (sound, spoiled) = each((`"cat"`, `"dragon"`), (`"cat"`, `"fish"`))
  other = open_tab(link(1))
  other_left = turn_chosen_film(other)
  tab = open_tab("/?sign={house_to_cat.trim()}")
  muddle = films(tab)
  _ = turn_chosen_film(tab)
  tab.store(:local, "mailbox", tab.stored(:local, "mailbox")?.replace(sound, spoiled))
  tab.reload()
  expect films(tab) == muddle
  left = turn_chosen_film(tab)
  tab.reload()
  other.reload()
  expect films(tab) == left and films(other) == other_left
}

test "a link opens in its first muddle if what's saved can't be read at all" {
  tab = open_tab(link(1))
  muddle = films(tab)
  left = turn_chosen_film(tab)
  tab.store(:local, "mailbox", `{"links":[{"code":`)
  tab.reload()
  expect films(tab) == muddle
  _ = turn_chosen_film(tab)
  tab.reload()
  expect films(tab) == left
}
