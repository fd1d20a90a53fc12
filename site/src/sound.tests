// No test listens to the notes.
import test_tabs { open_tab }

with test_tabs

test "the sound stays off after a reload" {
  tab = open_tab("/")
  tab.click("Turn the sound off")
  tab.reload()
  tab.click("Turn the sound on")
  expect tab.is_visible("Turn the sound off")
}
