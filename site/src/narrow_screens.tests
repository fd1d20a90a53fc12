// What has to fit across a narrow screen. The top bar has a file of its own.
import test_tabs { BrowserTab, css }
import ./browsing { stages, touch_with_mouse }
import ./screens { open_screen }

with test_tabs

test "the fullest morning fits a phone and a tablet" {
  tab = open_screen("/?morning=12", each(360, 768), 800, is_animated: true).tab
  touch_with_mouse(tab, 0, 0)
  expect stages(tab).size == 8 and not tab.overflows_horizontally(css("html"))
}

test "each row shows its name, its grain and all its buttons, however narrow the stack is" {
  set_time_limit(3m)
  is_touch = each(true, false)
  (morning, rows) = each((4, 4), (14, 3), (17, 4))
  tab = open_screen("/?morning={morning}", 1280, 800, is_touch: is_touch, is_animated: true).tab
  tab.press("l")
  for (width, height) in [(360, 640), (320, 568), (568, 320), (1024, 768)] {
    tab.resize(width, height)
    expect not tab.overflows_horizontally(css("html"))
    for number in 1..=rows { expect_row_to_fit(tab, ".films li:nth-child({number})") }
  }
}

fn expect_row_to_fit(tab: BrowserTab, row: Str) {
  name = tab.texts(css("{row} b"))[0]
  var parts: List<Text> = ["Move {name}", css("{row} .swatch"), css("{row} .film > span")]
  parts += ["Turn {name} counterclockwise", "Turn {name} clockwise", css("{row} .padlock")]
  if tab.is_visible(css(".sill")) { parts.push("Put {name} on the sill") }

  // Each part begins where the last has ended, and is wide enough to press.
  whole = tab.bounding_box(css(row))
  var reached = whole.x
  for box in parts.map(it => tab.bounding_box(it)) {
    expect box.x >= reached - 0.1 and box.width >= 24.0
    reached = box.x + box.width
  }

  expect reached <= whole.x + whole.width and not tab.overflows_horizontally(css("{row} .film"))
}
