// Mornings 13 to 18 light only with Mina's own choice of films.
import json
import test_tabs { css, open_blank_tab }
import ./angle { degrees }
import ./browsing { follow_hints, hanging }
import ./film { FilmId }
import ./mornings { MorningNumber }
import ./stack { Stack }

// Puts every film on the sill, and hangs these in order, each turned by so many steps.
fn rehung(number: MorningNumber, moves: [(FilmId, Int)]) -> Stack {
  var window = copy mornings.numbered(number).start
  for id in 1..=7 { window.put_on_sill(id) }
  for (id, steps) in moves {
    window.hang(id)
    window.turn(id, steps)
  }

  window
}

fn described(window: Stack) -> Text {
  window.films.map(it => "{it.name()} {degrees(it.grain())}°").join(", ")
}

const spare_wing = rehung(14, [(4, -4), (1, -1), (2, 3), (3, 6)])
const headless_snail = rehung(17, [(7, -4), (3, 7), (4, 2), (6, 2)])
const three_leaves = rehung(18, [(7, 11), (3, -6), (1, 0), (6, -10), (5, 4)])
const other_moon = rehung(17, [(1, -4), (6, 4), (2, -5), (4, 4), (7, -2)])

expect described(spare_wing) == "Square 4 30°, Leaf 1 30°, Wing 2 75°, Disc 3 120°"
expect described(headless_snail) == "Hull 7 30°, Moon 3 90°, Disc 4 45°, Disc 6 90°"
expect described(three_leaves) == "Heart 7 135°, Wisp 3 90°, Heart 1 120°, Heart 6 135°, Disc 5 0°"
expect described(other_moon) == "Moon 1 75°, Disc 6 120°, Fish 2 60°, Disc 4 75°, Hull 7 60°"

expect not mornings.numbered(14).sign.is_lit_by(spare_wing)
expect not mornings.numbered(17).sign.is_lit_by(headless_snail)
expect not mornings.numbered(18).sign.is_lit_by(three_leaves)
expect mornings.numbered(17).sign.is_lit_by(other_moon)

test "a window that once lit a morning opens as it was left, and hints light it" with test_tabs {
  set_time_limit(3m)
  (number, window) = each((14, spare_wing), (17, headless_snail), (18, three_leaves))
  tab = open_blank_tab()
  tab.set_reduced_motion(true)
  saved = "[[{number},{json.encode(window)}]]"
  tab.store(:local, "progress", `{"windows":` + saved + `,"lit":[` + "{number}]}")
  tab.visit("/?morning={number}")
  expect hanging(tab).map(it => it.replace("grain ", "")).join(", ") == described(window)
  expect not tab.is_visible("The sign is lit!")
  tab.click("Mornings")
  expect tab.texts(css(".street p")) == ["1 of 18 signs lit. Knock on any door."]
  tab.back()
  follow_hints(tab)
  expect tab.is_visible("The sign is lit!")
}
