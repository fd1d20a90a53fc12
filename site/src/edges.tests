// Homemade patches that an edge crosses.
import test_tabs { BrowserTab, css, open_tab }
import ./browsing { touch }

with test_tabs

// Two crossed discs, of sizes 90 and 50, with a patch at each of these distances to the right.
fn mark_crossed_discs(places: [F64]) -> BrowserTab {
  tab = open_tab("/?view=workshop")
  tab.click("Clear")
  for _ in 0..2 { tab.click("Add a disc") }
  tab.type("Grain", "6")
  for x in places {
    touch(tab, x, 0)
    tab.click("Mark this spot")
  }

  tab.click("Disc 2")  // A touch on its edge chooses the disc behind it.
  tab
}

// The heading that "Send it" shows. Only "Send your sign" may come with a link.
fn try_to_send(tab: BrowserTab) -> Text {
  tab.click("Send it")
  heading = tab.texts(css("dialog h2"))[0]
  for way in ["Link", "Try it", "Copy the link"] {
    expect tab.is_visible(way) == (heading == "Send your sign")
  }

  tab.click(css("dialog footer button", text: "Close"))
  heading
}

test "a sign can't be sent while the light differs across a patch" {
  set_time_limit(2m)
  tab = mark_crossed_discs([0, 50])
  expect try_to_send(tab) == "Patch B is on an edge"
  tab.type("Size", "60")
  expect try_to_send(tab) == "Send your sign"
  tab.click("Undo")
  expect try_to_send(tab) == "Patch B is on an edge"
  tab.type("Grain", "0")
  expect try_to_send(tab) == "Send your sign"
}

test "each patch on an edge is named, until another tab has unmarked the last" {
  set_time_limit(2m)
  tab = mark_crossed_discs([-50, 0, 50, 90])
  other = open_tab("/?view=workshop")
  tab.click("Send it")
  expect tab.texts(css("dialog h2")) == ["Patches A, C and D are each on an edge"]
  expect tab.has_text(css("dialog p"), "Move a film or unmark the patch.")
  other.click("Unmark patch A")
  expect tab.texts(css("dialog h2")) == ["Patches B and C are each on an edge"]
  for _ in 0..2 { other.click("Unmark patch B") }
  expect tab.is_visible("Try it")
}
