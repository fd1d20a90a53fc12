// Homemade patches that an edge crosses.
import test_tabs { BrowserTab, css, open_tab }
import ./browsing { guide_color, move_mouse, press_mouse, touch_with_mouse }

with test_tabs

// Two crossed discs, of sizes 90 and 50, with a patch at each of these distances to the right.
fn mark_crossed_discs(places: [F64]) -> BrowserTab {
  tab = open_tab("/?view=workshop")
  tab.click("Clear")
  for _ in 0..2 { tab.click("Add a disc") }
  tab.type("Grain", "6")
  for x in places {
    touch_with_mouse(tab, x, 0)
    tab.click("Mark this spot")
  }

  tab.click("Disc 2")  // A touch on its edge chooses the disc behind it.
  tab
}

// The heading that "Send it" shows. Only "Send your sign" may come with a link.
fn try_to_send(tab: BrowserTab) -> Text {
  tab.click("Send it")
  heading = tab.texts(css("dialog h2"))[0]
  for way in ["Link", "Try it", "Copy the link"] {
    expect tab.is_visible(way) == (heading == "Send your sign")
  }

  tab.click(css("dialog footer button", text: "Close"))
  heading
}

test "a sign can't be sent while the light differs across a patch" {
  set_time_limit(2m)
  tab = mark_crossed_discs([0, 50])
  expect tab.texts(css(".marks li")) == ["A 0–1%", "B on an edge"]
  expect try_to_send(tab) == "Patch B is on an edge"
  tab.type("Size", "60")
  expect tab.texts(css(".marks li")) == ["A 0–1%", "B 0–1%"]
  expect try_to_send(tab) == "Send your sign"
  tab.click("Undo")
  expect try_to_send(tab) == "Patch B is on an edge"
  tab.type("Grain", "0")
  expect tab.texts(css(".marks li")) == ["A 49–51%", "B 49–51%"]
  expect try_to_send(tab) == "Send your sign"
}

test "each patch on an edge is named, until another tab has unmarked the last" {
  set_time_limit(2m)
  tab = mark_crossed_discs([-50, 0, 50, 90])
  other = open_tab("/?view=workshop")
  tab.click("Send it")
  expect tab.texts(css("dialog h2")) == ["Patches A, C and D are each on an edge"]
  expect tab.has_text(css("dialog p"), "Move a film or unmark the patch.")
  other.click("Unmark patch A")
  expect tab.texts(css("dialog h2")) == ["Patches B and C are each on an edge"]
  for _ in 0..2 { other.click("Unmark patch B") }
  expect tab.is_visible("Try it")
}

fn is_ring_green(tab: BrowserTab, x: F64) -> Bool {
  color = guide_color(tab, x - 2.1, 2.1)
  color.g - color.r > 50
}

test "a patch's row, ring and side view follow an edge that's dragged onto it" {
  set_time_limit(2m)
  tab = mark_crossed_discs([0, 30])
  expect tab.texts(css(".marks .right")) == ["A 0–1%", "B 0–1%"] and is_ring_green(tab, 30)
  expect tab.is_visible("at patch B, which wants 0–1%")
  press_mouse(tab, 0, 20)
  move_mouse(tab, -20, 20)
  expect tab.texts(css(".marks li")) == ["A 0–1%", "B on an edge"]
  expect tab.texts(css(".marks .right")) == ["A 0–1%"]
  expect is_ring_green(tab, 0) and not is_ring_green(tab, 30)
  expect tab.is_visible("at patch B, which is on an edge")
  tab.press("escape")
  expect tab.count(css(".marks .right")) == 2 and is_ring_green(tab, 30)
}

// On a tablet the rows are above the window, so one that grew could move it in mid-drag.
test "a row is no taller on an edge" {
  set_time_limit(2m)
  tab = mark_crossed_discs([-50, 50])
  tab.resize(768, 800)
  on_edges = tab.bounding_box(css(".marks")).height
  expect tab.count(css(".marks .right")) == 0 and not tab.overflows_horizontally(css(".marks"))
  tab.type("Size", "60")
  expect tab.count(css(".marks .right")) == 2 and tab.bounding_box(css(".marks")).height == on_edges
}
