// Sending a homemade sign, and opening its link. edges.tests has the patches that stop a link.
import test_tabs { css, open_tab }
import ./browsing { film_names, follow_hints, touch_with_mouse }
import ./samples { link_to_discs }

with test_tabs

test "a friend gets the sign and its note from the link, and lighting it isn't a morning" {
  tab = open_tab("/?view=workshop")
  touch_with_mouse(tab, 0, 0)
  tab.click("Mark this spot")
  tab.click("Send it")
  tab.type("A note to go with it", "Grüß dich <3")
  tab.click("Copy the link")
  expect tab.is_visible("Copied.") and tab.copied() == tab.value("Link")

  link = tab.value("Link")
  friend = open_tab("/?{link.cut('?').1 else ""}", browser: "friend")
  expect friend.is_visible("Grüß dich <3") and friend.is_visible("0 of 1 right")
  expect friend.texts(css(".wanted")) == ["wants 20–23%"]
  follow_hints(friend)
  expect friend.is_visible("The sign is lit!")
  friend.click("Mornings")
  expect friend.is_visible("0 of 18 signs lit. Knock on any door.")
}

test "patches can be chosen for the sender, who can try the puzzle and come back" {
  tab = open_tab("/?view=workshop")
  tab.click("Choose for me")
  marks = tab.count(css(".marks li"))
  tab.click("Choose for me")
  expect marks >= 4 and tab.is_visible("No other spot seems worth marking.")
  tab.click("Send it")
  tab.click("Try it")
  expect tab.count(css(".patch")) == marks and tab.is_enabled("Hint")
  tab.back()
  expect tab.count(css(".marks li")) == marks
}

test "a sign with no patches can't be sent" {
  tab = open_tab("/?view=workshop")
  tab.click("Send it")
  expect tab.is_visible("It isn't a puzzle yet") and tab.count(css("dialog input")) == 0
}

test "a link that's cut short says so" {
  tab = open_tab("/?sign=eyJkZXNpZ24iOn")
  expect tab.texts(css("h1")) == ["This sign was torn on the way"]
}

test "a reply begins from the workshop's own sample, and Back shows the friend's sign still lit" {
  tab = open_tab(link_to_discs([0, 3], "Hello"))
  expect tab.is_visible("From a friend")
  follow_hints(tab)
  tab.click("Cut a reply")
  expect film_names(tab) == ["Sun 1", "Leaf 2", "Leaf 3", "Disc 4"]
  expect tab.is_visible("0 of 8") and tab.is_disabled("Undo")
  tab.back()
  expect tab.is_visible("Hello") and tab.is_visible("The sign is lit!")
}
