import test_tabs { css, open_tab }

with test_tabs

test "the first sign lights on the step that crosses the heart with the disc" {
  tab = open_tab("/")
  expect tab.texts(css(".film")) == ["Disc 1 grain 0°", "Heart 2 grain 30°"]
  for _ in 0..4 {
    expect not tab.is_visible("The sign is lit!")
    tab.click("Turn Heart 2 clockwise")
  }

  expect tab.texts(css(".film")) == ["Disc 1 grain 0°", "Heart 2 grain 90°"]
  expect tab.texts(css(".patch"))
    == ["A wants 49–51% 50% just right", "B wants 0–1% 0% just right", "C wants 0–1% 0% just right"]
  expect tab.is_visible("The sign is lit!")

  tab.click("Turn Disc 1 counterclockwise")
  expect tab.texts(css(".patch"))[1] == "B wants 0–1% 3.3% too bright"
  expect tab.is_visible("1 of 3 right") and not tab.is_visible("The sign is lit!")
}

test "turns and starting over can be undone and redone" {
  tab = open_tab("/")
  expect tab.is_disabled("Undo") and tab.is_disabled("Redo") and tab.is_disabled("Start over")
  tab.click("Turn Heart 2 clockwise")
  tab.click("Start over")
  expect tab.is_visible("grain 30°")
  tab.click("Undo")
  expect tab.is_visible("grain 45°")
  tab.click("Undo")
  expect tab.is_visible("grain 30°") and tab.is_disabled("Undo")
  tab.click("Redo")
  expect tab.is_visible("grain 45°")
}
