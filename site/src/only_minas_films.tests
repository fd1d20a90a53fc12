// Mornings 13 to 18 light only with Mina's own choice of films.
import json
import test_tabs { css, open_blank_tab }
import ./angle { Grain, degrees, full_turn }
import ./browsing { follow_hints, hanging }
import ./film { Film, FilmId }
import ./light
import ./mornings { MorningNumber }
import ./plane { encloses }
import ./sign { Sign }
import ./stack { Stack }

// Puts every film on the sill, and hangs these in order, each turned by so many steps.
fn rehung(number: MorningNumber, moves: [(FilmId, Int)]) -> Stack {
  var window = copy mornings.numbered(number).start
  for id in 1..=7 { window.put_on_sill(id) }
  for (id, steps) in moves {
    window.hang(id)
    window.turn(id, steps)
  }

  window
}

fn described(window: Stack) -> Text {
  window.films.map(it => "{it.name()} {degrees(it.grain())}°").join(", ")
}

const spare_wing = rehung(14, [(4, -4), (1, -1), (2, 3), (3, 6)])
const headless_snail = rehung(17, [(7, -4), (3, 7), (4, 2), (6, 2)])
const three_leaves = rehung(18, [(7, 11), (3, -6), (1, 0), (6, -10), (5, 4)])
const other_moon = rehung(17, [(1, -4), (6, 4), (2, -5), (4, 4), (7, -2)])

expect described(spare_wing) == "Square 4 30°, Leaf 1 30°, Wing 2 75°, Disc 3 120°"
expect described(headless_snail) == "Hull 7 30°, Moon 3 90°, Disc 4 45°, Disc 6 90°"
expect described(three_leaves) == "Heart 7 135°, Wisp 3 90°, Heart 1 120°, Heart 6 135°, Disc 5 0°"
expect described(other_moon) == "Moon 1 75°, Disc 6 120°, Fish 2 60°, Disc 4 75°, Hull 7 60°"

expect not mornings.numbered(14).sign.is_lit_by(spare_wing)
expect not mornings.numbered(17).sign.is_lit_by(headless_snail)
expect not mornings.numbered(18).sign.is_lit_by(three_leaves)
expect mornings.numbered(17).sign.is_lit_by(other_moon)

test "a window that once lit a morning opens as it was left, and hints light it" with test_tabs {
  set_time_limit(3m)
  (number, window) = each((14, spare_wing), (17, headless_snail), (18, three_leaves))
  tab = open_blank_tab()
  tab.set_reduced_motion(true)
  saved = "[[{number},{json.encode(window)}]]"
  tab.store(:local, "progress", `{"windows":` + saved + `,"lit":[` + "{number}]}")
  tab.visit("/?morning={number}")
  expect hanging(tab).map(it => it.replace("grain ", "")).join(", ") == described(window)
  expect not tab.is_visible("The sign is lit!")
  tab.click("Mornings")
  expect tab.texts(css(".street p")) == ["1 of 18 signs lit. Knock on any door."]
  tab.back()
  follow_hints(tab)
  expect tab.is_visible("The sign is lit!")
}

test "a morning with spares needs each of its films, and no spare can stand in for one" {
  target = mornings.numbered(each(13..=mornings.count)).sign
  for wanted in target.answer.films {
    var short = copy target.answer
    short.put_on_sill(wanted.id)
    expect not target.is_lit_by(short)
    for spare in target.answer.sill {
      for place in 0..=short.films.size {
        var mended = copy short
        mended.hang(spare.id)
        mended.move(short.films.size, place)
        for steps in 0..24 { expect not target.is_lit_by(mended.turned(spare.id, steps)) }
      }
    }
  }
}

// A film at one turn, and its grain at the middle of each patch that it then covers.
data Pose { film: Film, grains: List<Grain?> }

fn poses_of(held: Film, target: Sign) -> List<Pose> {
  List.filled_by(full_turn, steps => {
    turned = held.turned(steps)
    outline = turned.outline()
    grains = target.patches.map(it => {
      if encloses(outline, it.spot.point()) { some(turned.grain()) } else { none }
    })

    Pose { film: turned, grains }
  })
}

// Whether some order of `rest`, after `first`, passes this test.
fn any_order<T: Copy>(first: [T], rest: [T], passes: fn([T]) -> Bool) -> Bool {
  if rest.is_empty() { return passes(first) }
  for i, next in rest {
    if any_order(first + [next], rest[..i] + rest[i + 1..], passes) { return true }
  }

  false
}

fn with_grain(grains: [Grain], added: Grain?) -> List<Grain> {
  if added is some(grain) { (grains + [grain]).sorted() } else { grains }
}

// Tries one choice of films at every turn and in every order. There are too many windows to judge
// them all, so it turns one film after another, and gives up on those turns once a patch's middle
// can't be in its band. `hopes` remembers the answers of `has_hope`.
type Search {
  target: Sign,
  poses: List<List<Pose>>,
  hopes: Map<(Size, Size, List<Grain>), Bool> = Map(),
}

// The first `turned` films put these grains over a patch's middle. This says whether any turns of
// the others, and any order, would give it the light that it wants.
fn Search.has_hope(edit self, patch: Size, turned: Size, grains: List<Grain>) -> Bool {
  if @hopes.get((patch, turned, grains)) is some(known) { return known }
  band = @target.patches[patch].band
  answer = if turned == @poses.size {
    any_order([], grains, order => band.has(light.through(order)))
  } else {
    options = @poses[turned].map(it => it.grains[patch])
    options.any(it => @has_hope(patch, turned + 1, with_grain(grains, it)))
  }

  @hopes[(patch, turned, grains)] = answer
  answer
}

fn Search.finds_lit(edit self, chosen: [Pose], grains: [List<Grain>]) -> Bool {
  if chosen.size == @poses.size {
    return any_order([], chosen, order => is_lit(@target, order))
  }

  for pose in copy @poses[chosen.size] {
    var next = List<List<Grain>>()
    for patch, before in grains {
      after = with_grain(before, pose.grains[patch])
      if not @has_hope(patch, chosen.size + 1, after) { break }
      next.push(after)
    }

    if next.size == grains.size and @finds_lit(chosen + [pose], next) { return true }
  }

  false
}

// The middles are quick to measure, and rule out most orders.
fn is_lit(target: Sign, order: [Pose]) -> Bool {
  for i, patch in target.patches {
    if not patch.band.has(light.through(order.filter_map(it => it.grains[i]))) { return false }
  }

  target.is_lit_by(Stack.of_films(order.map(it => it.film)) else never)
}

// Each choice of films that fits the hooks and can light the sign, by their numbers.
fn choices_that_light(target: Sign) -> List<List<FilmId>> {
  var choices: List<List<Film>> = [[]]
  for held in (target.answer.films + target.answer.sill).sorted_by(it => -it.cut.radius) {
    choices += choices.filter(it => it.size < target.answer.films.size).map(it => it + [held])
  }

  lit = choices.filter(films => {
    var search = Search { target, poses: films.map(it => poses_of(it, target)) }
    search.finds_lit([], target.patches.map(_ => List<Grain>()))
  })

  lit.map(films => films.map(it => it.id).sorted()).sorted()
}

test "only Mina's films light a morning with spares, at any turns and in any order" {
  set_time_limit(10m)
  number = each(13..=mornings.count)
  target = mornings.numbered(number).sign
  var allowed: List<List<FilmId>> = [target.answer.films.map(it => it.id).sorted()]

  // Moon 1 can make her very picture in place of Moon 3.
  if number == 17 { allowed.insert(0, [1, 2, 4, 6, 7]) }
  expect choices_that_light(target) == allowed
}
