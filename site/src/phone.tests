// On a phone, the glass stays in sight while the controls scroll.
import test_tabs { BoundingBox, BrowserTab, css, open_blank_tab, open_tab, wait }

with test_tabs

data Phone { tab: BrowserTab, width: F64, height: F64 }

fn open_on_phone(morning: Int, width: Int, height: Int) -> Phone {
  tab = open_tab("/?morning={morning}")
  tab.set_reduced_motion(true)
  tab.resize(width, height)
  Phone { tab, width: F64(width), height: F64(height) }
}

fn Phone.has_on_screen(self, box: BoundingBox) -> Bool {
  box.x >= 0.0 and box.y >= 0.0 and box.x + box.width <= @width and box.y + box.height <= @height
}

// The glass and all of these are wholly on the screen, and none covers another.
fn Phone.expect_in_sight(self, targets: [Text]) {
  wait(100ms)
  boxes = ([css(".in-sight")] + targets).map(it => @tab.bounding_box(it))
  for i, box in boxes {
    expect @has_on_screen(box) and not boxes[..i].any(it => it.overlaps(box))
  }

  expect @has_on_screen(@tab.bounding_box(css(".frame .glass")))
  expect not @tab.overflows_horizontally(css("html"))
}

test "the whole glass is in sight with the last film, a hint, and the last patch's side view" {
  set_time_limit(3m)
  (width, height) = each((390, 800), (360, 640), (800, 390))
  (morning, last_film, last_patch) = each((11, "Petal 7", "#patch-H"), (18, "Disc 5", "#patch-I"))
  phone = open_on_phone(morning, width, height)
  tab = phone.tab
  turn = "Turn {last_film} clockwise"
  tab.click(turn)
  phone.expect_in_sight([turn])
  tab.click("Hint")
  phone.expect_in_sight(["Hint", css(".hint")])
  tab.click(css(last_patch))
  phone.expect_in_sight([css(last_patch), css(".side-view")])

  // The side view stays open, and mustn't hide them either.
  tab.press_in(turn, "enter")
  phone.expect_in_sight([turn, css(".side-view")])
  tab.click("Hint")
  phone.expect_in_sight(["Hint", css(".hint"), css(".side-view")])
}

test "a side view doesn't open over the row that was pressed, even just below the glass" {
  set_time_limit(2m)
  phone = open_on_phone(11, 360, 640)
  phone.tab.scroll_by(css("html"), 0, 2000)
  phone.expect_in_sight([css("#patch-A"), css("#patch-H")])
  phone.tab.click(css("#patch-A"))
  phone.expect_in_sight([css("#patch-A"), css(".side-view")])
}

test "the whole glass is in sight while films are hung, reordered and put on the sill" {
  set_time_limit(2m)
  phone = open_on_phone(18, 390, 800)
  tab = phone.tab
  tab.click("Hang Heart 7")
  phone.expect_in_sight(["Hang Heart 6"])
  tab.focus("Move Heart 7")
  for key in ["space", "up", "up", "up", "space"] { tab.press(key) }
  expect tab.texts(css(".films .film b"))[0] == "Heart 7"
  phone.expect_in_sight(["Move Heart 7"])
  tab.click("Put Disc 5 on the sill")
  phone.expect_in_sight(["Put Heart 4 on the sill"])
}

test "a finger can drag the last of seven films to the top, with the whole glass in sight" {
  set_time_limit(2m)
  phone = open_on_phone(11, 390, 800)
  tab = phone.tab
  tab.scroll_by(css("html"), 0, tab.bounding_box("Move Petal 1").y - 400.0)
  phone.expect_in_sight(["Move Petal 1", "Move Petal 7"])
  rise = tab.bounding_box("Move Petal 7").y - tab.bounding_box("Move Petal 1").y
  tab.finger_down("Move Petal 7", 10, 10)
  wait(600ms)
  for step in 1..=6 {
    tab.finger_move(css(".films ul"), 20, rise * F64(6 - step) / 6.0 + 10.0)
  }

  tab.finger_up()
  expect tab.texts(css(".film b"))[0] == "Petal 7"
  phone.expect_in_sight(["Move Petal 7"])
}

test "each row shows its name, its grain and all its buttons, however narrow the stack is" {
  set_time_limit(3m)
  tab = open_blank_tab()
  if each(true, false) { tab.add_touch_screen() }
  (morning, rows) = each((4, 4), (14, 3), (17, 4))
  tab.visit("/?morning={morning}")
  tab.press("l")
  for (width, height) in [(360, 640), (320, 568), (568, 320), (1024, 768)] {
    tab.resize(width, height)
    expect not tab.overflows_horizontally(css("html"))
    for number in 1..=rows { expect_row_to_fit(tab, ".films li:nth-child({number})") }
  }
}

fn expect_row_to_fit(tab: BrowserTab, row: Str) {
  name = tab.texts(css("{row} b"))[0]
  var parts: List<Text> = ["Move {name}", css("{row} .swatch"), css("{row} .film > span")]
  parts += ["Turn {name} counterclockwise", "Turn {name} clockwise", css("{row} .padlock")]
  if tab.is_visible(css(".sill")) { parts.push("Put {name} on the sill") }

  // Each part begins where the last has ended, and is wide enough to press.
  whole = tab.bounding_box(css(row))
  var reached = whole.x
  for box in parts.map(it => tab.bounding_box(it)) {
    expect box.x >= reached - 0.1 and box.width >= 24.0
    reached = box.x + box.width
  }

  expect reached <= whole.x + whole.width and not tab.overflows_horizontally(css("{row} .film"))
}
