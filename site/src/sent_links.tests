// Links that earlier versions of the page made. Friends keep such links, so they must always open
// as the same puzzles. If a test here fails, mend the page, and leave sent_links/ as it is.
import crc
import test_tabs { css, open_tab }
import ./browsing { films, follow_hints }
import ./film { Cut, Film }
import ./postcard { Postcard }
import ./puzzle { Puzzle }
import ./shapes { Shape }

// Between them, these three have all twenty shapes.
pub const disc_to_leaf: Str = embed "sent_links/disc_to_leaf.txt"
pub const petal_to_fish: Str = embed "sent_links/petal_to_fish.txt"
pub const house_to_cat: Str = embed "sent_links/house_to_cat.txt"

// A beam whose waist is exactly as wide as the patch on it.
pub const touching_an_edge: Str = embed "sent_links/touching_an_edge.txt"

// The first version with spares made this one: a star between crossed discs, and a heart to spare.
pub const spare_heart: Str = embed "sent_links/spare_heart.txt"

pub fn opened(link: Str) -> Puzzle {
  Postcard.from_code(link.trim())?.puzzle() else panic("a link that was sent is torn")
}

fn cuts_and_turns(made: Puzzle) -> List<Text> {
  made.sign.answer.films.map(it => {
    cut = it.cut
    "{it.name()}, size {cut.radius} at ({cut.x}, {cut.y}), grain {cut.grain}, turn {it.turn}"
  })
}

fn patches(made: Puzzle) -> List<Text> {
  made.sign.patches.map(it => "({it.spot.x}, {it.spot.y}) {it.band.text()}")
}

// Each film's number and turn, as the friend first finds them.
fn muddle(made: Puzzle) -> List<(Int, Int)> {
  made.start.films.map(it => (Int(it.id), Int(it.turn)))
}

test "a sent link keeps its discs to leaves, its largest and smallest films, and its note" {
  made = opened(disc_to_leaf)
  expect made.note == "Grüß dich <3 ☀️ ???>>>"
  expect cuts_and_turns(made) == [
    "Disc 1, size 130 at (-40, -40), grain 0, turn 0",
    "Bead 4, size 10 at (-3, 13), grain 5, turn 8",
    "Sun 7, size 79 at (34, -15), grain 10, turn 18",
    "Moon 3, size 46 at (-10, 38), grain 3, turn 6",
    "Star 6, size 63 at (27, 10), grain 8, turn 20",
    "Heart 2, size 80 at (-17, -18), grain 1, turn 12",
    "Leaf 5, size 47 at (20, 35), grain 6, turn 6",
  ]
  expect patches(made) == [
    "(-96, 96) 99–100%", "(48, 18) 5–8%", "(-36, 6) 5–8%", "(-12, 42) 2–5%", "(-6, 30) 4–7%",
    "(-90, -90) 49–51%", "(-18, -84) 45–48%", "(30, -84) 11–14%",
  ]
  expect muddle(made) == [(1, 17), (4, 20), (6, 13), (3, 16), (5, 8), (2, 16), (7, 8)]
}

test "a sent link keeps its petals to fish, its farthest pins, and a patch across an edge" {
  made = opened(petal_to_fish)
  expect made.note == "I cut this one myself. Can you light it?"
  expect cuts_and_turns(made) == [
    "Petal 1, size 64 at (-24, 7), grain 11, turn 2",
    "Square 4, size 81 at (-80, -21), grain 4, turn 0",
    "Sail 7, size 48 at (-31, 80), grain 9, turn 0",
    "Hull 3, size 65 at (6, 4), grain 2, turn 2",
    "Cup 6, size 82 at (-38, -24), grain 7, turn 6",
    "Wisp 2, size 49 at (-1, 29), grain 0, turn 12",
    "Fish 5, size 66 at (36, 1), grain 5, turn 20",
  ]
  expect patches(made) == [
    "(3, -7) 11–51%", "(20, 10) 24–26%", "(-18, -6) 11–14%", "(-24, 54) 11–14%",
    "(0, -18) 49–51%", "(-78, -72) 24–26%", "(6, 48) 99–100%", "(6, 60) 49–51%",
  ]
  expect muddle(made) == [(1, 19), (4, 12), (6, 23), (3, 12), (5, 22), (2, 16), (7, 14)]
}

test "a sent link keeps its houses to cats, and the quotes in its note" {
  made = opened(house_to_cat)
  expect made.note == `Say "when"`
  expect cuts_and_turns(made) == [
    "House 1, size 83 at (-8, -27), grain 10, turn 6",
    "Door 4, size 50 at (29, 26), grain 3, turn 18",
    "Tower 7, size 67 at (-15, -2), grain 8, turn 8",
    "Beam 3, size 84 at (22, -30), grain 1, turn 0",
    "Wing 6, size 51 at (-22, 23), grain 6, turn 18",
    "Cat 2, size 68 at (15, -5), grain 11, turn 14",
  ]
  expect patches(made) == [
    "(3, -7) 24–26%", "(20, 10) 0–26%", "(24, 30) 11–14%", "(-48, 18) 10–13%",
    "(-42, -18) 49–51%", "(-6, 18) 0–2%", "(-18, 24) 2–5%",
  ]
  expect muddle(made) == [(2, 18), (7, 22), (6, 11), (3, 10), (4, 6), (1, 23)]
}

test "a sent link keeps the band of a patch that only just touches an edge" {
  made = opened(touching_an_edge)
  expect cuts_and_turns(made) == ["Beam 1, size 65 at (0, 0), grain 0, turn 6"]
  expect patches(made) == ["(0, 0) 49–51%"] and muddle(made) == [(1, 23)]
}

test "a sent link with a spare keeps its films' new numbers and turns" {
  made = opened(spare_heart)
  expect cuts_and_turns(made) == [
    "Disc 1, size 90 at (0, 0), grain 0, turn 0",
    "Star 2, size 50 at (0, 0), grain 3, turn 0",
    "Disc 4, size 50 at (0, 0), grain 6, turn 0",
  ]
  expect patches(made) == ["(0, 0) 11–14%", "(0, 70) 49–51%"] and muddle(made).is_empty()
  expect made.start.sill.map(it => "{it.name()}, turn {it.turn}")
    == ["Disc 1, turn 18", "Star 2, turn 16", "Heart 3, turn 6", "Disc 4, turn 17"]
}

test "a sign without spares is sent with the link that it always had" {
  link = each(disc_to_leaf, touching_an_edge).trim()
  expect Postcard.from_code(link)?.offer() == :link(link)
}

test "a sent link opens at its address, as the same puzzle in a browser" with test_tabs {
  tab = open_tab("/?sign={disc_to_leaf.trim()}")
  expect tab.is_visible("Grüß dich <3 ☀️ ???>>>")
  expect films(tab) == [
    "Disc 1 grain 75°", "Bead 4 grain 15°", "Star 6 grain 135°", "Moon 3 grain 105°",
    "Leaf 5 grain 30°", "Heart 2 grain 75°", "Sun 7 grain 90°",
  ]
  expect tab.texts(css(".wanted")) == [
    "wants 99–100%", "wants 5–8%", "wants 5–8%", "wants 2–5%", "wants 4–7%", "wants 49–51%",
    "wants 45–48%", "wants 11–14%",
  ]
}

test "hints light a sent sign whose patch touches an edge" with test_tabs {
  tab = open_tab("/?sign={touching_an_edge.trim()}")
  follow_hints(tab)
  expect tab.is_visible("The sign is lit!")
}

test "a sent sign with a patch across an edge still opens, and hints light it" with test_tabs {
  set_time_limit(2m)
  tab = open_tab("/?sign={petal_to_fish.trim()}")
  tab.set_reduced_motion(true)
  expect tab.texts(css(".wanted"))[0] == "wants 11–51%"
  expect films(tab) == [
    "Petal 1 grain 90°", "Square 4 grain 60°", "Cup 6 grain 90°", "Hull 3 grain 30°",
    "Fish 5 grain 45°", "Wisp 2 grain 60°", "Sail 7 grain 165°",
  ]
  follow_hints(tab)
  expect tab.is_visible("The sign is lit!")
}

// A checksum of a shape's outline on the pane, at every turn, to a ten-thousandth of a unit.
fn outline_checksum(shape: Shape) -> Text {
  var sum: u32 = 0
  for turn in 0..24 {
    for point in Film { id: 1, cut: Cut { shape, radius: 73, x: 11, y: -29 }, turn }.outline() {
      sum = crc.crc32(sum, "{point.x.to_fixed(4)},{point.y.to_fixed(4)} ")
    }
  }

  sum.hex(8)
}

// A link only names its shapes, so to redraw one would alter the signs that have been sent. Add a
// new shape instead.
test outline_checksum {
  :disc   => "a89663a8"
  :bead   => "062145b2"
  :sun    => "34a0944a"
  :moon   => "7773cb9b"
  :star   => "1b7ed83b"
  :heart  => "3730c2f8"
  :leaf   => "8deabb5b"
  :petal  => "270e13d2"
  :square => "910005f7"
  :sail   => "1081c141"
  :hull   => "f8fa4d6e"
  :cup    => "76871101"
  :wisp   => "d9977189"
  :fish   => "f84b0574"
  :house  => "2d8f51cf"
  :door   => "b69c5d40"
  :tower  => "44c21a34"
  :beam   => "c7d5ed72"
  :wing   => "7fcb531a"
  :cat    => "824b4e8f"
}
