// Locking a film, by its padlock or by L.
import random
import test_tabs { BrowserTab, css, open_tab }
import ./browsing {
  color_of, drag_with_mouse, follow_hints, guide_color, hanging, hanging_names, locked,
  make_a_random_move, move_mouse, press_mouse, stage_films, stage_lights, stages, touch_with_mouse,
}
import ./sent_links { house_to_cat }

with test_tabs

test "a drag on the balloon turns the disc behind it, unless the disc is locked" {
  (is_locked, disc, wing) = each((true, 30, 60), (false, 60, 45))
  tab = open_tab("/?morning=14")
  tab.click("Hang Wing 5")
  for _ in 0..2 { tab.click("Turn Wing 5 counterclockwise") }
  if is_locked { tab.click("Lock Disc 3") }
  drag_with_mouse(tab, (30, -50), (50, -30))
  expect hanging(tab)[1] == "Disc 3 grain {disc}°" and hanging(tab)[3] == "Wing 5 grain {wing}°"
}

test "a drag passes through locked films and their handles, and at last sweeps the side view" {
  tab = open_tab("/?morning=3")
  tab.click("Lock Star 3")
  drag_with_mouse(tab, (0, -66), (47, -47))
  expect hanging(tab) == ["Disc 1 grain 0°", "Disc 2 grain 135°", "Star 3 grain 45°"]
  tab.click("Lock Disc 2")
  drag_with_mouse(tab, (0, -20), (14, -14))
  turned = hanging(tab)
  expect turned == ["Disc 1 grain 45°", "Disc 2 grain 135°", "Star 3 grain 45°"]
  tab.click("Lock Disc 1")
  expect stages(tab).is_empty()
  drag_with_mouse(tab, (0, -20), (14, -14))
  expect hanging(tab) == turned
  expect stage_films(tab) == ["Disc 1", "Disc 2", "Star 3"]
  expect stage_lights(tab)[1..] == ["50%", "0%", "0%"]
  tab.click("Undo")
  expect locked(tab) == ["Disc 2", "Star 3"] and hanging(tab) == turned
}

test "a touch on a locked film or its handle chooses it, and shows its light" {
  tab = open_tab("/?morning=3")
  for button in ["Lock Star 3", "Disc 1"] { tab.click(button) }
  touch_with_mouse(tab, 0, each(-20, -62))
  expect stage_films(tab).last() == "Star 3"
  tab.press("l")
  expect locked(tab).is_empty()
}

// A padlock's body is painted in ink.
fn is_inked(tab: BrowserTab, x: F64, y: F64) -> Bool {
  color = guide_color(tab, x, y)
  color.a == 255 and max(color.r, max(color.g, color.b)) < 60
}

test "a locked film's handle has a padlock beside it, and the glass is as it was" {
  tab = open_tab("/?morning=1")
  light = color_of(tab, 0, 0)

  // The disc's handle is at (64, 64).
  expect not is_inked(tab, 57, 64.4)
  tab.click("Lock Disc 1")
  tab.click("Heart 2")
  expect is_inked(tab, 57, 64.4) and color_of(tab, 0, 0) == light
  tab.click("Undo")
  expect not is_inked(tab, 57, 64.4)
}

test "L locks the chosen film against the buttons and arrows, as one step to undo" {
  tab = open_tab("/?morning=1")
  turns = ["Turn Heart 2 clockwise", "Turn Heart 2 counterclockwise"]
  for key in ["2", "l", "right", "left", "right"] { tab.press(key) }
  expect turns.all(it => tab.is_disabled(it)) and tab.is_enabled("Turn Disc 1 clockwise")
  expect locked(tab) == ["Heart 2"] and hanging(tab)[1] == "Heart 2 grain 30°"
  tab.click("Undo")
  expect locked(tab).is_empty() and tab.is_disabled("Undo") and turns.all(it => tab.is_enabled(it))
  tab.click("Redo")
  expect locked(tab) == ["Heart 2"]
  for key in ["l", "right"] { tab.press(key) }
  expect locked(tab).is_empty() and hanging(tab)[1] == "Heart 2 grain 45°"
}

test "the keys go on working when L disables the button that has the focus" {
  tab = open_tab("/?morning=1")
  tab.press_in("Turn Heart 2 clockwise", "enter")
  for key in ["l", "right", "l", "right"] { tab.press(key) }
  expect locked(tab).is_empty() and hanging(tab)[1] == "Heart 2 grain 60°"
  tab.press_in("Lock Disc 1", "enter")
  expect tab.is_focused("Unlock Disc 1") and tab.attribute("Disc 1", "aria-pressed") == "true"
}

test "locked films can be reordered to light the sign, and stay locked" {
  tab = open_tab("/?morning=3")
  for film in ["Disc 1", "Disc 2", "Star 3"] { tab.click("Lock {film}") }
  if each(true, false) { tab.drag("Move Star 3", "Move Disc 2") } else { tab.press("w") }
  expect tab.is_visible("The sign is lit!") and locked(tab) == ["Disc 1", "Star 3", "Disc 2"]
  tab.click(css("#patch-B"))
  expect stages(tab)[1..] == ["Disc 1 50% halved", "Star 3 25% 45° off", "Disc 2 12.5% 45° off"]
  tab.click("Unlock Star 3")
  expect tab.is_visible("The sign is lit!")
}

test "a lock is saved and shows in another tab, and Start over unlocks it" {
  set_time_limit(2m)
  address = each("/?morning=14", "/?sign={house_to_cat.trim()}")
  tab = open_tab(address)
  other = open_tab(address)
  film = hanging_names(tab)[1]
  expect locked(tab).is_empty() and tab.is_disabled("Start over")
  tab.click("Lock {film}")
  tab.reload()
  expect [tab, other, open_tab(address)].all(it => locked(it) == [film])
  tab.click("Start over")
  expect locked(tab).is_empty() and locked(other).is_empty() and tab.is_disabled("Start over")
  tab.click("Undo")
  expect locked(tab) == [film] and locked(other) == [film]
}

test "the sill unlocks a film in the same step, and L does nothing to one that's there" {
  tab = open_tab("/?morning=13")
  for key in ["4", "l"] { tab.press(key) }
  expect tab.is_disabled("Undo") and tab.count(css(".sill .padlock")) == 0
  for button in ["Lock Disc 2", "Put Disc 2 on the sill", "Hang Disc 2"] { tab.click(button) }
  expect locked(tab).is_empty() and hanging(tab)[1] == "Disc 2 grain 90°"
  for _ in 0..2 { tab.click("Undo") }
  expect locked(tab) == ["Disc 2"]
  for key in ["4", "l"] { tab.press(key) }
  tab.click("Undo")
  expect locked(tab).is_empty() and tab.is_disabled("Undo")
}

test "a hint unlocks the film that it turns, and one Undo takes back both" {
  tab = open_tab("/?morning=1")
  for button in ["Lock Disc 1", "Lock Heart 2", "Hint"] { tab.click(button) }
  expect tab.texts(css(".hint span")) == ["Unlock Heart 2, and turn it clockwise by 60°."]
  tab.click("Show me")
  expect tab.is_visible("The sign is lit!") and locked(tab) == ["Disc 1"]
  tab.click("Undo")
  expect locked(tab) == ["Disc 1", "Heart 2"] and hanging(tab)[1] == "Heart 2 grain 30°"
}

test "a film that's locked in the middle of its drag, here or in another tab, keeps its turn" {
  tabs = [open_tab("/?morning=1"), open_tab("/?morning=1")]
  tab = tabs[0]
  press_mouse(tab, 0, -30)
  move_mouse(tab, 30, -31)
  expect hanging(tab)[1] == "Heart 2 grain 75°"
  tabs[each(0, 1)].press("l")
  move_mouse(tab, 52, -30)
  tab.pointer_up()
  expect tabs.all(it => locked(it) == ["Heart 2"] and hanging(it)[1] == "Heart 2 grain 30°")
}

// The locked films' names and grains.
fn held_fast(tab: BrowserTab) -> Map<Text, Text> {
  Map.of(
    locked(tab),
    name => (name, hanging(tab).first_where(it => it.starts_with(name)) else never),
  )
}

test "in mixed play by two tabs, a film keeps its grain while it's locked, and hints still work" {
  set_time_limit(5m)
  address = each("/?morning=5", "/?morning=17")
  tabs = [open_tab(address), open_tab(address)]
  for tab in tabs { tab.set_reduced_motion(true) }
  var rng = random.new(5), compared = 0
  for _ in 0..30 {
    tab = tabs[Int(rng.chance(0.2))]
    before = held_fast(tab)
    match rng.below(6) {
      0 | 1 => for key in ["{rng.between(1, 6)}", "l"] { tab.press(key) }
      2 => tab.press(["ctrl+z", "ctrl+shift+z"][rng.below(2)])
      else => make_a_random_move(tab, edit rng)
    }

    after = held_fast(tabs[0])
    expect held_fast(tabs[1]) == after
    for name, was in before {
      expect (after.get(name) else continue) == was
      compared += 1
    }
  }

  expect compared > 15
  follow_hints(tabs[0])
  expect tabs[1].is_visible("The sign is lit!")
}

test "the workshop has no padlocks, and L does nothing there" {
  tab = open_tab("/?view=workshop")
  for key in ["4", "l"] { tab.press(key) }
  expect tab.count(css(".padlock")) == 0 and tab.is_disabled("Undo")
  tab.press("right")
  expect hanging(tab)[3] == "Disc 4 grain 105°"
}

test "the help says what L does" {
  tab = open_tab("/")
  tab.click("How it works")
  expect tab.has_text(css(".help"), "L locks or unlocks the chosen film.")
}
