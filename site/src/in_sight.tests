// In a puzzle, a side view that's been asked for is in sight with the whole glass.
import test_tabs { BoundingBox, BrowserTab, css, wait }
import ./browsing { hanging, open_on_touch_screen, put_finger, slide_finger, tap }

with test_tabs

data Screen { tab: BrowserTab, width: Int, height: Int }

fn open(address: Str, width: Int, height: Int) -> Screen {
  Screen { tab: open_on_touch_screen(address, width, height), width, height }
}

fn Screen.glass(self) -> BoundingBox { @tab.bounding_box(css(".frame .glass")) }

fn Screen.scroll(self) -> F64 { -@tab.bounding_box(css("html")).y }

fn Screen.figures(self) -> List<Text> { @tab.texts(css(".stages :is(span, b)")) }

fn Screen.is_phone(self) -> Bool { @width <= 700 or (@width <= 1040 and @height <= 520) }

// Whether the glass and an open side view are wholly on the screen, with neither over the other. On
// a phone, that goes for the heading and the button of a lit sign's card too.
fn Screen.has_all_in_sight(self) -> Bool {
  wait(50ms)
  card = if @is_phone() { ", .cheer :is(h2, .button)" } else { "" }
  boxes = @tab.bounding_boxes(css(".frame .glass, .side-view{card}"))
  for i, box in boxes {
    if box.x < 0.0 or box.x + box.width > F64(@width) { return false }
    if box.y < 0.0 or box.y + box.height > F64(@height) { return false }
    if boxes[..i].any(it => it.overlaps(box)) { return false }
  }

  @tab.is_visible(css(".stages"))
}

const slanted_heart: List<Text> = ["Daylight", "100%", "Disc 1", "50%", "Heart 2", "37.5%"]

test "a touch shows its side view with the glass, and the next touch moves nothing" {
  set_time_limit(2m)
  (width, height) = each((390, 664), (360, 640), (844, 390), (640, 360), (1024, 768))
  screen = open("/?morning=1", width, height)
  tap(screen.tab, 0, 0)
  expect screen.figures() == slanted_heart and screen.tab.is_disabled("Undo")
  expect screen.has_all_in_sight()
  glass = screen.glass()
  tap(screen.tab, 0, 70)
  expect screen.figures() == ["Daylight", "100%", "Disc 1", "50%"]
  expect screen.has_all_in_sight() and screen.glass() == glass
}

test "the side view of seven films is in sight on the smallest phone" {
  screen = open("/?morning=12", 360, 640)
  tap(screen.tab, 0, 0)
  expect screen.figures().chunks(2).map(it => it.join(" ")) == [
    "Daylight 100%", "Sun 1 50%", "Disc 2 12.5%", "Disc 3 3.1%", "Disc 4 0%", "Heart 5 0%",
    "Sun 6 0%", "Sun 7 0%",
  ]
  expect screen.has_all_in_sight()
}

test "a sweep shows its side view once the finger lifts, and a key at once" {
  screen = open("/?morning=1", 390, 664)
  if each(true, false) {
    glass = screen.glass()
    put_finger(screen.tab, -95, -95)
    slide_finger(screen.tab, 0, 10)
    wait(500ms)
    expect screen.glass() == glass
    screen.tab.finger_up()
  } else {
    screen.tab.press("shift+up")
  }

  expect screen.figures() == slanted_heart and screen.tab.is_disabled("Undo")
  expect screen.has_all_in_sight()
}

test "a drag that turns a film opens no side view, and doesn't scroll" {
  screen = open("/?morning=1", 390, 664)
  put_finger(screen.tab, 0, -40)
  slide_finger(screen.tab, 10, -39)
  screen.tab.finger_up()
  wait(100ms)
  expect hanging(screen.tab)[1] == "Heart 2 grain 45°"
  expect screen.figures().is_empty() and screen.scroll() == 0.0
}

test "a touch on a lit sign at the top of a phone's page leaves the card in sight" {
  set_time_limit(2m)
  (width, height) = each((390, 664), (360, 640), (844, 390))
  screen = open("/?morning=1", width, height)
  tab = screen.tab
  for _ in 0..4 { tab.press("right") }
  tab.reload()
  tab.scroll_by(css("html"), 0, -2000)
  tap(tab, 0, 0)
  expect screen.figures() == ["Daylight", "100%", "Disc 1", "50%", "Heart 2", "0%"]
  expect tab.is_visible("The sign is lit!") and screen.has_all_in_sight()

  // This taps a place on the screen, whatever is there.
  button = tab.bounding_box("Next morning")
  middle = button.y + button.height / 2.0 + screen.scroll()
  tab.finger_down(css("html"), button.x + button.width / 2.0, middle)
  tab.finger_up()
  expect tab.texts(css("h1")) == ["Fair winds"]
}

test "a touch doesn't scroll where all is in sight, where there's no room, or in the workshop" {
  set_time_limit(2m)
  (address, width, height) = each(
    ("/?morning=1", 768, 1024),
    ("/?morning=1", 1280, 800),
    ("/?morning=1", 1024, 700),
    ("/?view=workshop", 390, 664),
  )
  screen = open(address, width, height)
  tap(screen.tab, 0, 0)
  wait(100ms)
  expect not screen.figures().is_empty() and screen.scroll() == 0.0
}
