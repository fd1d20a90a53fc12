// The browser remembers each morning's window, and which mornings have been lit.
import test_tabs { css, open_tab }
import ../browsing { films, hanging, on_sill }

with test_tabs

test "a later visit opens the first unlit morning, as it was left" {
  tab = open_tab("/")
  for _ in 0..4 { tab.click("Turn Heart 2 clockwise") }
  tab.click("Next morning")
  tab.click("Turn Disc 1 clockwise")
  tab.visit("/")
  expect tab.texts(css("h1")) == ["Fair winds"]
  expect films(tab)[0] == "Disc 1 grain 45°"
}

test "an undo is remembered after a reload" {
  tab = open_tab("/")
  for _ in 0..2 { tab.click("Turn Heart 2 clockwise") }
  tab.click("Undo")
  tab.reload()
  expect tab.is_visible("grain 45°")
}

test "saved progress that breaks a rule is set aside" {
  tab = open_tab("/")
  tab.click("Turn Heart 2 clockwise")
  text = tab.stored(:local, "progress") else panic("nothing was saved")
  tab.store(:local, "progress", text.replace(`"turn":21`, `"turn":21.5`))
  tab.reload()
  expect tab.is_visible("grain 30°")
}

test "a save that breaks a morning's rules is passed over, and costs no other morning anything" {
  set_time_limit(2m)
  tab = open_tab("/?morning=1")
  for _ in 0..4 { tab.click("Turn Heart 2 clockwise") }
  tab.visit("/?morning=13")
  start = (hanging(tab), on_sill(tab))
  tab.click("Hang Heart 3")
  saved = tab.stored(:local, "progress") else panic("nothing was saved")

  // The star, which is on the sill, is hung too, takes the heart's number, is recut, or is lost.
  spoilings = [
    (`],"sill":[`, ","),
    (`"id":4`, `"id":3`),
    (`"radius":27`, `"radius":28`),
    (`"sill"`, `"floor"`),
  ]
  for (sound, spoiled) in spoilings {
    tab.store(:local, "progress", saved.replace(sound, spoiled))
    tab.visit("/?morning=13")
    expect (hanging(tab), on_sill(tab)) == start
    tab.click("Hang Star 4")
    tab.visit("/?morning=1")
    expect tab.is_visible("The sign is lit!")
    tab.click("Mornings")
    expect tab.is_visible("1 of 18 signs lit. Knock on any door.")
  }
}

test "play and undo go on when nothing can be saved, and while another tab saves its morning" {
  tab = open_tab("/?morning=1")
  other = open_tab("/?morning=3")
  tab.click("Turn Heart 2 clockwise")
  other.click("Turn Star 3 clockwise")
  tab.set_storage_full(true)
  for _ in 0..3 { tab.click("Turn Heart 2 clockwise") }
  expect tab.is_visible("The sign is lit!")
  for _ in 0..4 { tab.click("Undo") }
  expect tab.is_visible("grain 30°")
}
