// Undo and Redo, in a puzzle and then with the workshop's sliders.
import random
import test_tabs { BrowserTab, css, open_tab }
import ./browsing {
  films, follow_hints, make_a_random_move, saved_draft, stages, touch_with_finger, touch_with_mouse,
  window_shown,
}
import ./screens { open_screen }
import ./sent_links { house_to_cat }

with test_tabs

test "turns and starting over can be undone and redone" {
  tab = open_tab("/")
  expect tab.is_disabled("Undo") and tab.is_disabled("Redo") and tab.is_disabled("Start over")
  tab.click("Turn Heart 2 clockwise")
  tab.click("Start over")
  expect tab.is_visible("grain 30°")
  tab.click("Undo")
  expect tab.is_visible("grain 45°")
  tab.click("Undo")
  expect tab.is_visible("grain 30°") and tab.is_disabled("Undo")
  tab.click("Redo")
  expect tab.is_visible("grain 45°")
}

test "turning a phone keeps the side view and the steps to undo" {
  var phone = open_screen("/?morning=1", 390, 664, is_touch: true)
  tab = phone.tab
  tab.press("right")
  touch_with_finger(tab, 0, 0)
  phone.resize(844, 390)
  expect stages(tab).last() == "Heart 2 25% 45° off"
  tab.click("Undo")
  expect films(tab)[1] == "Heart 2 grain 30°" and stages(tab).last() == "Heart 2 37.5% 30° off"
}

test "mixed play is undone and redone step by step, and leaves films that can light the sign" {
  set_time_limit(5m)
  tab = open_tab(each("/?morning=5", "/?morning=17", "/?sign={house_to_cat.trim()}"))
  tab.set_reduced_motion(true)
  var rng = random.new(3)
  var seen: List<List<Text>> = [window_shown(tab)]
  for _ in 0..16 {
    make_a_random_move(tab, edit rng)
    if window_shown(tab) != seen.last() { seen.push(window_shown(tab)) }
  }

  expect seen.size > 10
  tab.click("Start over")
  expect window_shown(tab) == seen[0]
  for earlier in reverse seen {
    tab.click("Undo")
    expect window_shown(tab) == earlier
  }

  expect tab.is_disabled("Undo")
  for later in seen[1..] {
    tab.click("Redo")
    expect window_shown(tab) == later
  }

  follow_hints(tab)
  expect tab.is_visible("The sign is lit!")
}

test "each slide is one step to undo" {
  tab = open_tab("/?view=workshop")
  tab.type("Size", "30")
  tab.point_at("Size", 60, 8)
  tab.pointer_down()
  for x in [90.0, 120.0, 150.0] { tab.point_at("Size", x, 8) }
  tab.pointer_up()
  tab.click("Undo")
  expect tab.value("Size") == "30"
}

// The chosen film's grain has to be 90°, as the sample's disc is.
fn slide_there_and_back(tab: BrowserTab) {
  middle = tab.bounding_box("Grain").width * 6.0 / 11.0
  tab.point_at("Grain", middle, 8)
  tab.pointer_down()
  for x in [20.0, middle] { tab.point_at("Grain", x, 8) }
  tab.pointer_up()
}

test "a slide that ends where it began doesn't swallow the next step" {
  tab = open_tab("/?view=workshop")
  slide_there_and_back(tab)
  tab.click("Turn Disc 4 clockwise")
  tab.type("Size", "30")
  tab.click("Undo")
  expect tab.value("Size") == "70" and tab.is_visible("grain 105°")
}

test "undoing a slide doesn't take the patches that were marked before it" {
  tab = open_tab("/?view=workshop")
  slide_there_and_back(tab)
  tab.click("Choose for me")
  tab.type("Size", "30")
  tab.click("Undo")
  expect tab.value("Size") == "70" and tab.count(css(".marks li")) == 4
}

test "after any other step, a slide is a step of its own, and leaves nothing to redo" {
  set_time_limit(3m)
  tab = open_tab("/?view=workshop")
  tab.set_reduced_motion(true)
  touch_with_mouse(tab, 50, 0)
  tab.click("Put Sun 1 on the sill")
  tab.click("Turn Leaf 2 clockwise")  // This is for the first step to undo.
  steps = [
    "Undo", "Hang Sun 1", "Mark this spot", "Choose for me", "Unmark patch A",
    "Turn Leaf 2 clockwise", "Add a star", "Throw away",
  ]
  for step in steps {
    tab.click("Disc 4")
    slide_there_and_back(tab)
    tab.click(step)
    before = saved_draft(tab)
    tab.type("Size", "30")
    expect saved_draft(tab) != before and tab.is_disabled("Redo")
    tab.click("Undo")
    expect saved_draft(tab) == before
  }
}

test "a slide that ends where it began takes no Undo, and leaves Redo" {
  tab = open_tab("/?view=workshop")
  tab.click("Turn Leaf 2 clockwise")
  tab.click("Disc 4")
  slide_there_and_back(tab)
  tab.click("Undo")
  expect films(tab)[1] == "Leaf 2 grain 30°"
  slide_there_and_back(tab)
  tab.click("Redo")
  expect films(tab)[1] == "Leaf 2 grain 45°"
}

// One press that passes through these shares of the slider's length.
fn slide_through(tab: BrowserTab, slider: Str, shares: [F64]) {
  width = tab.bounding_box(slider).width
  tab.point_at(slider, width * shares[0], 8)
  tab.pointer_down()
  for share in shares[1..] { tab.point_at(slider, width * share, 8) }
  tab.pointer_up()
}

test "on every slider, Undo and Redo have a step for just those slides that end somewhere new" {
  set_time_limit(5m)
  tab = open_tab("/?view=workshop")
  tab.set_reduced_motion(true)
  tab.click("Turn Leaf 2 clockwise")
  sliders = tab.texts(css("label:has(input[type=range])"))
  expect sliders.has("Size")
  for slider in sliders {
    tab.reload()
    var seen: List<Text> = [saved_draft(tab)]
    for shares in [[0.3, 0.9, 0.2], [0.2, 0.8, 0.2], [0.4, 0.2, 0.8], [0.8, 0.4, 0.2]] {
      slide_through(tab, slider, shares)
      if saved_draft(tab) != seen.last() { seen.push(saved_draft(tab)) }
    }

    expect seen.size == 4
    tab.click("Undo")
    slide_through(tab, slider, [0.8, 0.2, 0.8])
    for earlier in reverse seen[..2] {
      tab.click("Undo")
      expect saved_draft(tab) == earlier
    }

    expect tab.is_disabled("Undo")
    for later in seen[1..] {
      tab.click("Redo")
      expect saved_draft(tab) == later
    }

    expect tab.is_disabled("Redo")
  }
}
