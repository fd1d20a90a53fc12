// What other versions of the page have saved still opens.
import test_tabs { css, open_tab }
import ../browsing { films, hanging, locked }
import ../sent_links { spare_heart }

with test_tabs

// The first version saved morning 1 like this. The heart is upright at turn 0, and its own pin
// is 0.
fn first_version_save(heart_turn: Int, heart_pin: Int = 0, lit: Str = "") -> Text {
  disc = `{"id":1,"cut":{"shape":"disc","radius":90,"x":0,"y":0,"grain":3},"turn":9}`
  heart = `{"id":2,"cut":{"shape":"heart","radius":64,"x":PIN,"y":0,"grain":6},"turn":TURN}`
    .replace("PIN", "{heart_pin}")
    .replace("TURN", "{heart_turn}")
  `{"windows":[[1,{"films":[` + "{disc},{heart}" + `]}]],"lit":[` + lit + "]}"
}

test "a save from the first version is restored, unless a film in it has another pin" {
  (pin, grain) = each((0, "grain 75°"), (1, "grain 30°"))
  tab = open_tab("/?view=street")
  tab.store(:local, "progress", first_version_save(23, heart_pin: pin))
  tab.visit("/?morning=1")
  expect films(tab) == ["Disc 1 grain 0°", "Heart 2 {grain}"]
}

test "someone who lit all twelve mornings before there were more goes on to the thirteenth" {
  tab = open_tab("/?view=street")
  tab.store(:local, "progress", first_version_save(0, lit: "1,2,3,4,5,6,7,8,9,10,11,12"))
  tab.visit("/")
  expect tab.is_visible("Morning 13 of 18, from Mina")
  tab.click("Mornings")
  expect tab.count(css(".house")) == 18 and tab.texts(css("h1")) == ["Eighteen mornings"]
  expect tab.is_visible("12 of 18 signs lit. Knock on any door.")
  tab.visit("/?morning=1")
  expect tab.is_visible("The sign is lit!")
}

// The page wrote these before there were locks.
const old_morning = `{"films":[`
  + `{"id":1,"cut":{"shape":"leaf","radius":60,"x":0,"y":-15,"grain":6},"turn":21},`
  + `{"id":3,"cut":{"shape":"disc","radius":97,"x":0,"y":0,"grain":3},"turn":0},`
  + `{"id":4,"cut":{"shape":"square","radius":20,"x":0,"y":58,"grain":6},"turn":0},`
  + `{"id":5,"cut":{"shape":"wing","radius":122,"x":0,"y":46,"grain":3},"turn":2}],"sill":[`
  + `{"id":2,"cut":{"shape":"wing","radius":122,"x":0,"y":46,"grain":5},"turn":21}]}`

const old_link = `{"films":[`
  + `{"id":1,"cut":{"shape":"disc","radius":90,"x":0,"y":0,"grain":0},"turn":18},`
  + `{"id":2,"cut":{"shape":"star","radius":50,"x":0,"y":0,"grain":3},"turn":17}],"sill":[`
  + `{"id":3,"cut":{"shape":"heart","radius":50,"x":0,"y":0,"grain":2},"turn":6},`
  + `{"id":4,"cut":{"shape":"disc","radius":50,"x":0,"y":0,"grain":6},"turn":17}]}`

test "a morning and a link that were saved before there were locks open as they were left" {
  code = spare_heart.trim()
  tab = open_tab("/?view=street")
  tab.store(:local, "progress", `{"windows":[[14,` + old_morning + `]],"lit":[]}`)
  tab.store(:local, "mailbox", `{"links":[{"code":"` + code + `","stack":` + old_link + `}]}`)
  tab.visit("/?morning=14")
  expect hanging(tab)
    == ["Leaf 1 grain 45°", "Disc 3 grain 45°", "Square 4 grain 90°", "Wing 5 grain 75°"]
  expect locked(tab).is_empty() and tab.count(css(".padlock")) == 4
  tab.visit("/?sign={code}")
  expect hanging(tab) == ["Disc 1 grain 90°", "Star 2 grain 120°"] and locked(tab).is_empty()
}

test "the street doesn't count a lit morning that this version of the page doesn't have" {
  tab = open_tab("/?view=street")
  tab.store(:local, "progress", `{"windows":[],"lit":[2,19]}`)
  tab.reload()
  expect tab.texts(css(".glowing .nameplate")) == ["Fair winds"]
  expect tab.texts(css(".street p")) == ["1 of 18 signs lit. Knock on any door."]
}
