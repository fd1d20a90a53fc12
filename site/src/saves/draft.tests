// The browser remembers the workshop's draft and its note.
import test_tabs { css, open_tab }

with test_tabs

test "the note for a friend is still there after a reload" {
  tab = open_tab("/?view=workshop")
  tab.click("Choose for me")
  tab.click("Send it")
  tab.type("A note to go with it", "Happy birthday!")
  tab.reload()
  tab.click("Send it")
  expect tab.value("A note to go with it") == "Happy birthday!"
}

// The link holds all that the sender has made, including anything that's added to it later.
test "the link is the same in another tab and after a reload, whatever the note says" {
  set_time_limit(2m)
  tab = open_tab("/?view=workshop")
  other = open_tab("/?view=workshop")
  tab.click("Add a cat")
  tab.type("Size", "33")
  tab.click("Choose for me")
  other.click("Send it")
  tab.click("Send it")
  for note in [`Say "when" \ ☀️`, "ü".repeat(120), ""] {
    tab.type("A note to go with it", note)
    link = tab.value("Link")
    expect other.value("Link") == link
    tab.reload()
    tab.click("Send it")
    expect tab.value("Link") == link and tab.value("A note to go with it") == note
  }
}

test "a saved draft may have eight patches, but no more" {
  (patches, shown) = each((8, "8 of 8"), (9, "0 of 8"))
  tab = open_tab("/?view=workshop")
  spots = List.filled_by(patches, i => `{"y":0,"x":` + "{i * 10}}").join(",")
  tab.store(:local, "draft", `{"stack":{"films":[]},"spots":[` + spots + "]}")
  tab.reload()
  expect tab.texts(css(".patches h2 small")) == [shown]
}
