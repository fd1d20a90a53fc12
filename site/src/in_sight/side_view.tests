// In a puzzle, a side view that's been asked for is in sight with the whole glass.
//
// In a test, the page runs without `text-transform`, which is put back only while the test measures
// it. So where the byline wraps only in capitals, as at 640 by 360, the page's own measures are a
// line short of the test's.
import test_tabs { BoundingBox, BrowserTab, css, wait }
import ../browsing {
  drag_with_finger, follow_hints, hanging, put_finger, slide_finger, stage_figures,
  touch_with_finger,
}
import ../samples { wordy_link }
import ../screens { open_screen }

with test_tabs

const slanted_heart: List<Text> = ["Daylight", "100%", "Disc 1", "50%", "Heart 2", "37.5%"]

test "a touch shows its side view with the glass, and the next touch moves nothing" {
  set_time_limit(2m)
  (width, height) = each((390, 664), (360, 640), (844, 390), (640, 360), (1024, 768))
  screen = open_screen("/?morning=1", width, height, is_touch: true)
  touch_with_finger(screen.tab, 0, 0)
  expect stage_figures(screen.tab) == slanted_heart and screen.tab.is_disabled("Undo")
  expect screen.shows_side_view()
  glass = screen.glass()
  touch_with_finger(screen.tab, 0, 70)
  expect stage_figures(screen.tab) == ["Daylight", "100%", "Disc 1", "50%"]
  expect screen.shows_side_view() and screen.glass() == glass
}

test "the side view of seven films is in sight on the smallest phone" {
  screen = open_screen("/?morning=12", 360, 640, is_touch: true)
  touch_with_finger(screen.tab, 0, 0)
  expect stage_figures(screen.tab).chunks(2).map(it => it.join(" ")) == [
    "Daylight 100%", "Sun 1 50%", "Disc 2 12.5%", "Disc 3 3.1%", "Disc 4 0%", "Heart 5 0%",
    "Sun 6 0%", "Sun 7 0%",
  ]
  expect screen.shows_side_view()
}

test "a sweep shows its side view once the finger lifts, and a key at once" {
  screen = open_screen("/?morning=1", 390, 664, is_touch: true)
  if each(true, false) {
    glass = screen.glass()
    put_finger(screen.tab, -95, -95)
    slide_finger(screen.tab, 0, 10)
    wait(500ms)
    expect screen.glass() == glass
    screen.tab.finger_up()
  } else {
    screen.tab.press("shift+up")
  }

  expect stage_figures(screen.tab) == slanted_heart and screen.tab.is_disabled("Undo")
  expect screen.shows_side_view()
}

test "a drag that turns a film opens no side view, and doesn't scroll" {
  screen = open_screen("/?morning=1", 390, 664, is_touch: true)
  drag_with_finger(screen.tab, (0, -40), (10, -39))
  wait(100ms)
  expect hanging(screen.tab)[1] == "Heart 2 grain 45°"
  expect stage_figures(screen.tab).is_empty() and screen.scroll() == 0.0
}

test "a touch on a lit sign at the top of a phone's page leaves the card in sight" {
  set_time_limit(2m)
  (width, height) = each((390, 664), (360, 640), (844, 390))
  screen = open_screen("/?morning=1", width, height, is_touch: true)
  tab = screen.tab
  for _ in 0..4 { tab.press("right") }
  tab.reload()
  tab.scroll_by(css("html"), 0, -2000)
  touch_with_finger(tab, 0, 0)
  expect stage_figures(tab) == ["Daylight", "100%", "Disc 1", "50%", "Heart 2", "0%"]
  expect tab.is_visible("The sign is lit!") and screen.shows_side_view()
  button = tab.bounding_box("Next morning")
  screen.tap_at(button.x + button.width / 2.0, button.y + button.height / 2.0)
  expect tab.texts(css("h1")) == ["Fair winds"]
}

test "a touch doesn't scroll where all is in sight, where there's no room, or in the workshop" {
  set_time_limit(2m)
  (address, width, height) = each(
    ("/?morning=1", 768, 1024),
    ("/?morning=1", 1280, 800),
    ("/?morning=1", 1024, 700),
    ("/?view=workshop", 390, 664),
  )
  screen = open_screen(address, width, height, is_touch: true)
  touch_with_finger(screen.tab, 0, 0)
  wait(100ms)
  expect not stage_figures(screen.tab).is_empty() and screen.scroll() == 0.0
}

// A container query anywhere in the styles makes Chromium scroll here, by the side view's growth.
test "far down a phone's page, a touch opens the side view under the glass and doesn't scroll" {
  set_time_limit(2m)
  (width, height) = each((360, 640), (390, 664))
  screen = open_screen("/?morning=18", width, height, is_touch: true)
  screen.scroll_to(600)
  touch_with_finger(screen.tab, 0, 0)
  expect screen.shows_side_view() and screen.scroll() == 600.0
}

type Way = touch | sweep | key | row

// The spot is high on the glass, so that it's on the screen at the top of the page too.
fn ask(tab: BrowserTab, way: Way) {
  match way {
    :touch => touch_with_finger(tab, 0, -70)
    :sweep => drag_with_finger(tab, (-99, -70), (0, -70))
    :key => tab.press("shift+left")
    :row => tab.press_in(css("#patch-A"), "enter")
  }
}

// Phones that are held both ways, one that's smaller, and then tablets and a laptop.
const sizes = [
  (360, 640), (430, 932), (640, 360), (932, 430), (320, 568), (800, 700), (1024, 768), (1280, 600),
]

test "however a side view is asked for, it's in sight, and nothing moves if it was already" {
  set_time_limit(5m)
  number = each(0..sizes.size)
  (width, height) = sizes[number]

  // The link has the lowest glass, and the morning the longest page.
  address = if number % 2 == 0 { wordy_link() } else { "/?morning=18" }
  screen = open_screen(address, width, height, is_touch: true)
  for is_lit in [false, true] {
    if is_lit { follow_hints(screen.tab) }
    for way in Way.all {
      // It's closed at the first place. At the next it's open, and a touch or a row is on its spot.
      screen.tab.press("escape")
      for place in [0.0, 20.0, 3000.0] {
        screen.scroll_to(place)
        (was_in_sight, glass) = (screen.shows_side_view(), screen.glass())
        ask(screen.tab, way)
        expect screen.shows_side_view()

        // Giving a row the focus scrolls to it.
        if was_in_sight and way != :row { expect screen.glass() == glass }
      }
    }
  }
}

// With little to spare, the page has to scroll past the whole of a long stack.
test "a larger screen shows both if it's tall enough, and otherwise doesn't scroll" {
  set_time_limit(3m)
  width = each(800, 1024, 1280)
  var screen = open_screen("/?morning={each(1, 18)}", width, 600, is_touch: true)
  tab = screen.tab
  side_view = tab.bounding_box(css(".side-view"))
  needed = (side_view.y + side_view.height - screen.glass().y).ceil()
  for spare in [-20, -1, 1, 10, 30, 50] {
    screen.resize(width, needed.to_int_clamped() + spare)
    for place in [0.0, 3000.0] {
      screen.scroll_to(place)
      glass = screen.glass()
      ask(tab, :key)
      expect screen.shows_side_view() == (spare > 0)
      if spare < 0 { expect screen.glass() == glass }
    }
  }
}

test "a touch on a film moves nothing after one on bare glass, at any height of phone" {
  set_time_limit(2m)
  var screen = open_screen("/?morning=1", 390, 640, is_touch: true)
  tab = screen.tab
  for height in 640..648 {
    screen.resize(390, height)
    screen.scroll_to(0)
    touch_with_finger(tab, -95, -95)
    expect stage_figures(tab) == ["Daylight", "100%"] and screen.shows_side_view()
    glass = screen.glass()
    touch_with_finger(tab, 0, 0)
    expect screen.shows_side_view() and screen.glass() == glass
  }
}

test "a row that's half off a larger screen moves nothing, if the side view is in sight" {
  screen = open_screen("/?morning=18", 1280, 660, is_touch: true)
  rows = screen.tab.bounding_boxes(css(".patch"))
  row = rows.first_where(it => it.y + it.height > 660.0) else panic("every row is on the screen")
  screen.tap_at(row.x + 20.0, 659)
  expect screen.shows_side_view() and screen.scroll() == 0.0
}

test "a tap doesn't also press a button that scrolls under the finger" {
  set_time_limit(2m)
  (width, height, button) = each((1024, 768, "Close the side view"), (360, 640, "Cut a reply"))
  screen = open_screen(wordy_link(), width, height, is_touch: true)
  tab = screen.tab
  follow_hints(tab)
  screen.scroll_to(0)
  glass = screen.glass()
  ask(tab, :key)
  expect screen.shows_side_view()
  box = tab.bounding_box(button)
  tab.press("escape")
  screen.scroll_to(0)
  (x, y) = (box.x + 10.0, box.y + 3.0)
  expect glass.overlaps(BoundingBox { x, y, width: 1, height: 1 })
  screen.tap_at(x, y)
  wait(500ms)
  expect tab.is_visible("The sign is lit!") and screen.shows_side_view()
}

type Interruption = key | escape | second_finger | incoming_call

test "the page scrolls only once every finger has left the glass, whatever came between" {
  set_time_limit(2m)
  screen = open_screen("/?morning=1", 390, 664, is_touch: true)
  tab = screen.tab
  interruption = Interruption.all[each(0..Interruption.all.size)]
  put_finger(tab, -95, -95)
  slide_finger(tab, 0, 10)
  match interruption {
    :key => tab.press("shift+up")
    :escape => tab.press("escape")
    :second_finger => {
      put_finger(tab, 50, 50, finger: 2)
      tab.finger_up()
    }
    :incoming_call => {}
  }

  wait(500ms)
  expect screen.scroll() == 0.0
  match interruption {
    :key | :escape => tab.finger_up()
    :second_finger => tab.finger_up(2)
    :incoming_call => tab.cancel_touch()
  }

  expect stage_figures(tab) == slanted_heart and screen.shows_side_view()
}

test "nothing that doesn't ask for the side view scrolls back to it" {
  screen = open_screen("/?morning=1", 390, 664, is_touch: true)
  tab = screen.tab
  touch_with_finger(tab, 0, 0)
  screen.scroll_to(0)
  drag_with_finger(tab, (0, -40), (10, -39))
  touch_with_finger(tab, -105, 0)
  tab.press("right")
  expect hanging(tab)[1] == "Heart 2 grain 60°"
  expect not screen.shows_side_view() and screen.scroll() == 0.0
  tab.press("escape")
  expect stage_figures(tab).is_empty() and screen.scroll() == 0.0
}
