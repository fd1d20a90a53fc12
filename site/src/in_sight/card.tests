// The card that says a sign is lit is in sight. On a phone, the move that lights it shows the glass
// too.
import test_tabs { css, wait }
import ../browsing {
  drag_with_finger, drag_with_mouse, follow_hints, hanging, stages, touch_with_finger,
  touch_with_mouse,
}
import ../samples { wordy_link }
import ../screens { open_screen }

with test_tabs

const crossed_heart: List<Text> = ["Daylight 100%", "Disc 1 50% halved", "Heart 2 0% crossed"]

test "a drag that lights a sign on a phone shows the card, and a touch reopens the side view" {
  set_time_limit(3m)
  (width, height) = each((390, 664), (360, 640), (844, 390))
  phone = open_screen("/?morning=1", width, height, is_touch: true)
  tab = phone.tab
  touch_with_finger(tab, 0, 0)
  drag_with_finger(tab, (0, -40), (35, -20))
  expect hanging(tab)[1] == "Heart 2 grain 90°"
  expect phone.shows_card()
  if each(true, false) {
    tab.tap("Next morning")
    expect tab.texts(css("h1")) == ["Fair winds"]
  } else {
    touch_with_finger(tab, 0, 0)
    expect stages(tab) == crossed_heart
    expect phone.shows_card()
    expect phone.shows([tab.bounding_box(css(".stages"))])
  }
}

test "a larger screen keeps its side view open as the sign lights" {
  (width, height) = each((1280, 800), (768, 1024), (1024, 600))
  tab = open_screen("/?morning=1", width, height, is_animated: true).tab
  touch_with_mouse(tab, 0, 0)
  drag_with_mouse(tab, (0, -40), (35, -20))
  expect tab.is_visible("The sign is lit!") and stages(tab) == crossed_heart
}

test "a win closes the side view on the largest phones, and not on screens a pixel larger" {
  set_time_limit(2m)
  (width, height, is_phone) = each(
    (700, 900, true),
    (1040, 520, true),
    (701, 900, false),
    (1041, 520, false),
    (1040, 521, false),
  )
  tab = open_screen("/?morning=1", width, height, is_touch: true).tab
  tab.press("shift+up")
  for _ in 0..4 { tab.press("right") }
  expect tab.is_visible("The sign is lit!")
  expect stages(tab) == if is_phone { [] } else { crossed_heart }
}

test "any move that lights any puzzle on a phone shows the card, wherever the page was scrolled" {
  set_time_limit(5m)
  (width, height) = each((360, 640), (430, 932), (640, 360), (932, 430))
  phone = open_screen(each("/?morning=18", wordy_link()), width, height, is_touch: true)
  tab = phone.tab
  touch_with_finger(tab, 0, 0)
  follow_hints(tab)
  expect phone.shows_card()
  turn_back = "Turn {tab.texts(css(`.films [aria-pressed="true"] b`))[0]} clockwise"
  for scroll in [-3000.0, 300.0, 3000.0] {
    for has_side_view in [true, false] {
      tab.press("left")
      tab.press(if has_side_view { "shift+left" } else { "escape" })
      tab.scroll_by(css("html"), 0, scroll)
      expect not tab.is_visible("The sign is lit!")
      tab.press(if has_side_view { "right" } else { "ctrl+z" })
      expect phone.shows_card()
    }
  }

  for button in [turn_back, "Undo"] {
    for key in ["left", "shift+left"] { tab.press(key) }
    tab.tap(button)
    expect phone.shows_card()
  }
}

test "the card that says the sign is lit is in sight, and leaves Undo and Start over clear" {
  set_time_limit(3m)
  tab = open_screen("/?morning={each(17, 18)}", 1280, 800).tab
  follow_hints(tab)
  for scroll in [-2000.0, 40.0, 2000.0] {
    tab.scroll_by(css("html"), 0, scroll)
    wait(100ms)
    card = tab.bounding_box(css(".cheer"))
    expect card.y + card.height <= 800.0
    for box in ["Undo", "Start over"].map(it => tab.bounding_box(it)) {
      expect box.y >= 0.0 and box.y + box.height <= card.y
    }
  }

  tab.scroll_by(css("html"), 0, -2000)
  tab.click("Undo")
  expect not tab.is_visible("The sign is lit!")
}
