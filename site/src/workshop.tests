import test_tabs { BrowserTab, css, open_tab }
import ./browsing {
  color_of, cream, film_names, films, follow_hints, gold, move_mouse, orange, press_mouse,
  saved_draft, touch_with_mouse,
}

with test_tabs

fn open_bare_workshop() -> BrowserTab {
  tab = open_tab("/")
  tab.click("Cut your own")
  tab.click("Clear")
  tab
}

test "a film is cut, sized, given a grain and carried, and is still there after a reload" {
  tab = open_bare_workshop()
  expect tab.is_visible("The window is bare. Choose a shape to begin.")
  tab.click("Add a disc")
  tab.click("Add a square")
  expect tab.is_visible("grain 30°")
  tab.type("Size", "20")
  tab.type("Grain", "3")
  press_mouse(tab, 0, 5)
  move_mouse(tab, 40, 5)
  tab.pointer_up()
  tab.reload()
  expect films(tab) == ["Disc 1 grain 0°", "Square 2 grain 45°"]
  expect color_of(tab, 40, 0) == orange and color_of(tab, 20, 0) == gold
}

test "each slider shows its value, whether the film is slid, turned, carried or on the sill" {
  tab = open_bare_workshop()
  tab.click("Add a heart")
  expect tab.texts(css(".slider span")) == ["90", "0°", "0", "0"]
  tab.type("Size", "64")
  tab.type("Grain", "7")
  tab.click("Turn Heart 1 clockwise")
  press_mouse(tab, 0, 5)
  move_mouse(tab, -30, -15)
  tab.pointer_up()
  expect tab.texts(css(".slider span")) == ["64", "120°", "-30", "20"]
  tab.press("h")
  expect tab.texts(css(".slider span")) == ["64", "120°", "-30", "20"]
}

test "a film can't be carried out of the window" {
  tab = open_bare_workshop()
  tab.click("Add a disc")
  press_mouse(tab, 0, 0)
  move_mouse(tab, 200, 0)
  tab.pointer_up()
  expect color_of(tab, -5, 0) == gold and color_of(tab, -15, 0) == cream
}

test "each slide is one step to undo" {
  tab = open_tab("/?view=workshop")
  tab.type("Size", "30")
  tab.point_at("Size", 60, 8)
  tab.pointer_down()
  for x in [90.0, 120.0, 150.0] { tab.point_at("Size", x, 8) }
  tab.pointer_up()
  tab.click("Undo")
  expect tab.value("Size") == "30"
}

test "a window holds seven films, and a number is free again once its film is thrown away" {
  tab = open_tab("/?view=workshop")
  for _ in 0..3 { tab.click("Add a star") }
  expect tab.is_disabled("Add a star")
  tab.click("Leaf 2")
  tab.click("Throw away")
  tab.click("Add a cat")
  expect film_names(tab) == ["Sun 1", "Leaf 3", "Disc 4", "Star 5", "Star 6", "Star 7", "Cat 2"]
}

test "a spot is marked only once, and its band follows the films" {
  tab = open_tab("/?view=workshop")
  expect tab.is_disabled("Mark this spot")
  touch_with_mouse(tab, 50, 0)
  tab.click("Mark this spot")
  expect tab.texts(css(".marks li")) == ["A 0–1%"] and tab.is_disabled("Mark this spot")
  tab.click("Turn Disc 4 clockwise")
  expect tab.texts(css(".marks li")) == ["A 2–5%"]
  tab.click("Unmark patch A")
  expect tab.count(css(".marks li")) == 0
  tab.click("Undo")
  expect tab.texts(css(".marks li")) == ["A 2–5%"]
}

test "a friend gets the sign and its note from the link, and lighting it isn't a morning" {
  tab = open_tab("/?view=workshop")
  touch_with_mouse(tab, 0, 0)
  tab.click("Mark this spot")
  tab.click("Send it")
  tab.type("A note to go with it", "Grüß dich <3")
  tab.click("Copy the link")
  expect tab.is_visible("Copied.") and tab.copied() == tab.value("Link")

  link = tab.value("Link")
  friend = open_tab("/?{link.cut('?').1 else ""}", browser: "friend")
  expect friend.is_visible("Grüß dich <3") and friend.is_visible("0 of 1 right")
  expect friend.texts(css(".wanted")) == ["wants 20–23%"]
  follow_hints(friend)
  expect friend.is_visible("The sign is lit!")
  friend.click("Mornings")
  expect friend.is_visible("0 of 18 signs lit. Knock on any door.")
}

test "a sign with no patches can't be sent" {
  tab = open_tab("/?view=workshop")
  tab.click("Send it")
  expect tab.is_visible("It isn't a puzzle yet") and tab.count(css("dialog input")) == 0
}

test "a link that's cut short says so" {
  tab = open_tab("/?sign=eyJkZXNpZ24iOn")
  expect tab.texts(css("h1")) == ["This sign was torn on the way"]
}

test "patches can be chosen for the sender, who can try the puzzle and come back" {
  tab = open_tab("/?view=workshop")
  tab.click("Choose for me")
  marks = tab.count(css(".marks li"))
  tab.click("Choose for me")
  expect marks >= 4 and tab.is_visible("No other spot seems worth marking.")
  tab.click("Send it")
  tab.click("Try it")
  expect tab.count(css(".patch")) == marks and tab.is_enabled("Hint")
  tab.back()
  expect tab.count(css(".marks li")) == marks
}

// The chosen film's grain has to be 90°, as the sample's disc is.
fn slide_there_and_back(tab: BrowserTab) {
  middle = tab.bounding_box("Grain").width * 6.0 / 11.0
  tab.point_at("Grain", middle, 8)
  tab.pointer_down()
  for x in [20.0, middle] { tab.point_at("Grain", x, 8) }
  tab.pointer_up()
}

test "a slide that ends where it began doesn't swallow the next step" {
  tab = open_tab("/?view=workshop")
  slide_there_and_back(tab)
  tab.click("Turn Disc 4 clockwise")
  tab.type("Size", "30")
  tab.click("Undo")
  expect tab.value("Size") == "70" and tab.is_visible("grain 105°")
}

test "undoing a slide doesn't take the patches that were marked before it" {
  tab = open_tab("/?view=workshop")
  slide_there_and_back(tab)
  tab.click("Choose for me")
  tab.type("Size", "30")
  tab.click("Undo")
  expect tab.value("Size") == "70" and tab.count(css(".marks li")) == 4
}

test "after any other step, a slide is a step of its own, and leaves nothing to redo" {
  set_time_limit(3m)
  tab = open_tab("/?view=workshop")
  tab.set_reduced_motion(true)
  touch_with_mouse(tab, 50, 0)
  tab.click("Put Sun 1 on the sill")
  tab.click("Turn Leaf 2 clockwise")  // This is for the first step to undo.
  steps = [
    "Undo", "Hang Sun 1", "Mark this spot", "Choose for me", "Unmark patch A",
    "Turn Leaf 2 clockwise", "Add a star", "Throw away",
  ]
  for step in steps {
    tab.click("Disc 4")
    slide_there_and_back(tab)
    tab.click(step)
    before = saved_draft(tab)
    tab.type("Size", "30")
    expect saved_draft(tab) != before and tab.is_disabled("Redo")
    tab.click("Undo")
    expect saved_draft(tab) == before
  }
}

test "a slide that ends where it began takes no Undo, and leaves Redo" {
  tab = open_tab("/?view=workshop")
  tab.click("Turn Leaf 2 clockwise")
  tab.click("Disc 4")
  slide_there_and_back(tab)
  tab.click("Undo")
  expect films(tab)[1] == "Leaf 2 grain 30°"
  slide_there_and_back(tab)
  tab.click("Redo")
  expect films(tab)[1] == "Leaf 2 grain 45°"
}

// One press that passes through these shares of the slider's length.
fn slide_through(tab: BrowserTab, slider: Str, shares: [F64]) {
  width = tab.bounding_box(slider).width
  tab.point_at(slider, width * shares[0], 8)
  tab.pointer_down()
  for share in shares[1..] { tab.point_at(slider, width * share, 8) }
  tab.pointer_up()
}

test "on every slider, Undo and Redo have a step for just those slides that end somewhere new" {
  set_time_limit(5m)
  tab = open_tab("/?view=workshop")
  tab.set_reduced_motion(true)
  tab.click("Turn Leaf 2 clockwise")
  sliders = tab.texts(css("label:has(input[type=range])"))
  expect sliders.has("Size")
  for slider in sliders {
    tab.reload()
    var seen: List<Text> = [saved_draft(tab)]
    for shares in [[0.3, 0.9, 0.2], [0.2, 0.8, 0.2], [0.4, 0.2, 0.8], [0.8, 0.4, 0.2]] {
      slide_through(tab, slider, shares)
      if saved_draft(tab) != seen.last() { seen.push(saved_draft(tab)) }
    }

    expect seen.size == 4
    tab.click("Undo")
    slide_through(tab, slider, [0.8, 0.2, 0.8])
    for earlier in reverse seen[..2] {
      tab.click("Undo")
      expect saved_draft(tab) == earlier
    }

    expect tab.is_disabled("Undo")
    for later in seen[1..] {
      tab.click("Redo")
      expect saved_draft(tab) == later
    }

    expect tab.is_disabled("Redo")
  }
}
