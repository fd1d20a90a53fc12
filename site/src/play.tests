// Long, mixed sessions of play. After each event, Play's tested claim checks that the window has
// the sign's own films.
import random { Rng }
import test_tabs { BrowserTab, css, open_tab }
import ./browsing { follow_hints, hanging, locked, move_mouse, press_mouse }
import ./sent_links { house_to_cat }

with test_tabs

// The films' order and grains, the free hooks, and the light at each patch.
fn window_shown(tab: BrowserTab) -> List<Text> { tab.texts(css(".film, .hooks, .reading")) }

fn make_a_random_move(tab: BrowserTab, edit rng: Rng) {
  if tab.count(css(".sill")) > 0 and rng.chance(0.4) {
    for key in ["{rng.between(1, 7)}", "h"] { tab.press(key) }
    return
  }

  match rng.below(4) {
    0 => if tab.is_enabled("Hint") {
      tab.click("Hint")
      tab.click("Show me")
    }
    1 => {
      tab.press("{rng.between(1, 5)}")
      tab.press(["left", "right", "w", "s"][rng.below(4)])
    }
    else => {
      press_mouse(tab, F64(rng.between(-50, 50)), F64(rng.between(-50, 50)))
      move_mouse(tab, F64(rng.between(-100, 100)), F64(rng.between(-100, 100)))
      tab.pointer_up()
    }
  }
}

test "mixed play is undone and redone step by step, and leaves films that can light the sign" {
  set_time_limit(5m)
  tab = open_tab(each("/?morning=5", "/?morning=17", "/?sign={house_to_cat.trim()}"))
  tab.set_reduced_motion(true)
  var rng = random.new(3)
  var seen: List<List<Text>> = [window_shown(tab)]
  for _ in 0..16 {
    make_a_random_move(tab, edit rng)
    if window_shown(tab) != seen.last() { seen.push(window_shown(tab)) }
  }

  expect seen.size > 10
  tab.click("Start over")
  expect window_shown(tab) == seen[0]
  for earlier in reverse seen {
    tab.click("Undo")
    expect window_shown(tab) == earlier
  }

  expect tab.is_disabled("Undo")
  for later in seen[1..] {
    tab.click("Redo")
    expect window_shown(tab) == later
  }

  follow_hints(tab)
  expect tab.is_visible("The sign is lit!")
}

// The locked films' names and grains.
fn held_fast(tab: BrowserTab) -> Map<Text, Text> {
  Map.of(
    locked(tab),
    name => (name, hanging(tab).first_where(it => it.starts_with(name)) else never),
  )
}

test "in mixed play by two tabs, a film keeps its grain while it's locked, and hints still work" {
  set_time_limit(5m)
  address = each("/?morning=5", "/?morning=17")
  tabs = [open_tab(address), open_tab(address)]
  for tab in tabs { tab.set_reduced_motion(true) }
  var rng = random.new(5), compared = 0
  for _ in 0..30 {
    tab = tabs[Int(rng.chance(0.2))]
    before = held_fast(tab)
    match rng.below(6) {
      0 | 1 => for key in ["{rng.between(1, 6)}", "l"] { tab.press(key) }
      2 => tab.press(["ctrl+z", "ctrl+shift+z"][rng.below(2)])
      else => make_a_random_move(tab, edit rng)
    }

    after = held_fast(tabs[0])
    expect held_fast(tabs[1]) == after
    for name, was in before {
      expect (after.get(name) else continue) == was
      compared += 1
    }
  }

  expect compared > 15
  follow_hints(tabs[0])
  expect tabs[1].is_visible("The sign is lit!")
}

test "going back in the middle of a drag carries no film, hint or undo step to the other puzzle" {
  tab = open_tab("/?morning=1")
  follow_hints(tab)
  tab.click("Next morning")
  tab.click("Turn Sail 2 clockwise")
  left = window_shown(tab)
  tab.click("Hint")
  press_mouse(tab, 0, -30)
  move_mouse(tab, 40, -30)
  tab.back()
  tab.pointer_up()
  expect tab.is_disabled("Undo") and tab.is_visible("The sign is lit!")
  tab.forward()
  expect window_shown(tab) == left and tab.is_disabled("Undo") and tab.count(css(".hint")) == 0
}
