// What counts as a touch, and which spot it asks about, in a small, a middling and a large window.
import random
import test_tabs { css, open_tab, wait }
import ./browsing {
  films, follow_hints, move_mouse, press_mouse, put_finger, slide_finger, stage_figures,
  stage_films, stages, touch_with_mouse, window,
}
import ./mornings
import ./pane { Pane }
import ./plane { Point }
import ./screens { open_screen }

with test_tabs

fn films_over(pane: Pane, spot: Point) -> List<Text> { pane.films_at(spot).map(it => it.name()) }

// Patch D has an edge close by on each side. The canvas itself says where its ring and letter are,
// since nothing else near them is opaque.
test "all round a patch, the side view has the touched spot's films, except on what's drawn" {
  set_time_limit(5m)
  (width, height, is_lit) =
    each((390, 800, false), (1280, 800, false), (1600, 1100, false), (390, 800, true))
  tab = open_screen("/?morning=3", width, height).tab
  if is_lit { follow_hints(tab) }
  wait(400ms)
  puzzle = mornings.numbered(3)
  pane = Pane(if is_lit { puzzle.sign.answer } else { puzzle.start })
  middle = Point(0, 88)
  scale = tab.bounding_box(css(window)).width / 220.0

  // The middle of one pixel in each cell of a grid, and its opacity before any crosshairs are
  // drawn.
  var rng = random.new(width)
  samples = List.filled_by(81, i => {
    left = ((103.0 + 2.0 * (F64(i % 9) + rng.float())) * scale).floor()
    top = ((187.0 + 2.0 * (F64(i / 9) + rng.float())) * scale).floor()
    spot = Point((left + 0.5) / scale - 110.0, (top + 0.5) / scale - 110.0)
    (spot, tab.color_at(css(window), left, top).a)
  })

  for (spot, opacity) in samples {
    touch_with_mouse(tab, spot.x, spot.y)
    means_patch = tab.is_visible("at patch D, which wants 49–51%")
    is_in_ring = not is_lit and spot.distance_to(middle) <= 3.0
    is_near_and_alike =
      spot.distance_to(Point(2, 86)) <= 6.5 and films_over(pane, spot) == films_over(pane, middle)
    if opacity == 255 or is_in_ring or is_near_and_alike {
      expect means_patch
    } else if opacity == 0 {
      expect not means_patch
    }

    expect stage_films(tab) == films_over(pane, if means_patch { middle } else { spot })
  }
}

test "a finger that slips a little opens the side view and turns nothing, and a longer drag turns" {
  tab = open_screen("/?morning=1", 390, 800, is_animated: true).tab
  press_mouse(tab, 0, 4)
  move_mouse(tab, 3, 4)
  tab.pointer_up()
  expect films(tab) == ["Disc 1 grain 0°", "Heart 2 grain 30°"]
  expect tab.is_disabled("Undo")
  expect stages(tab) == ["Daylight 100%", "Disc 1 50% halved", "Heart 2 37.5% 30° off"]

  press_mouse(tab, 0, 70)
  move_mouse(tab, 18, 68)
  tab.pointer_up()
  expect films(tab) == ["Disc 1 grain 165°", "Heart 2 grain 30°"]
}

// The pixels that a finger passes through, counted from where it came down.
const slips: List<List<(F64, F64)>> = [
  [(8, 0)],
  [(0, -8)],
  [(5, 6)],
  [(-7, 0), (0, 7), (7, 0)],
  [(8.5, 0)],
  [(-6, -6)],
  [(0, 9), (0, 0)],
]

// A slip would move a film most beside its pin, and would change the side view beside its edge.
test "a press is a touch at its first spot exactly if it never strays more than 8 pixels" {
  set_time_limit(5m)
  (width, height) = each((390, 800), (1280, 800), (1600, 1100))
  (address, edge) = each(("/?morning=1", 89.0), ("/?view=workshop", 69.0))
  tab = open_screen(address, width, height).tab
  for x in [1.0, edge] {
    touch_with_mouse(tab, x, 0)
    when_still = stage_films(tab)
    expect not when_still.is_empty()
    for slip in slips {
      tab.press("escape")
      put_finger(tab, x, 0)
      for pixels in slip { slide_finger(tab, x, 0, slip: pixels) }
      tab.finger_up()
      if slip.all(((across, down)) => across.hypot(down) <= 8.0) {
        expect stage_films(tab) == when_still and tab.is_disabled("Undo")
      } else {
        expect stages(tab).is_empty()
        tab.press("ctrl+z")
      }
    }
  }
}

test "a right click isn't a touch, and a left click is" {
  tab = open_tab("/?morning=1")
  move_mouse(tab, 0, 0)
  tab.right_click(css(window))
  expect stages(tab).is_empty() and films(tab)[1] == "Heart 2 grain 30°" and tab.is_disabled("Undo")
  touch_with_mouse(tab, 0, 0)
  expect stage_figures(tab) == ["Daylight", "100%", "Disc 1", "50%", "Heart 2", "37.5%"]
}
