import random
import test_tabs { css, open_tab }
import ./browsing { films }
import ./design { nearest_spot }
import ./film { Cut }
import ./mornings { MorningNumber }
import ./samples { disc, puzzle_with_spare, stack_of, with_locked }
import ./sent_links { opened, touching_an_edge }
import ./shapes { Shape }
import ./sign { Spot }

fn first_hint(number: MorningNumber) -> Text? {
  puzzle = mornings.numbered(number)
  next_hint(puzzle.sign, puzzle.start)?.text()
}

expect first_hint(1) == "Turn Heart 2 clockwise by 60°."
expect first_hint(2) == "Turn Disc 1 counterclockwise by 30°."
expect first_hint(3) == "Make Star 3 the second film in the stack."

test "a disc that's upside down isn't worth a hint" {
  puzzle = mornings.numbered(1)
  var window = copy puzzle.start
  window.turn(1, 12)
  expect next_hint(puzzle.sign, window)?.text() == first_hint(1)
}

fn follow(offered: Hint, edit window: Stack) {
  match offered {
    :put_on_sill(held) => window.put_on_sill(held.id)
    :hang(held) => window.hang(held.id)
    :turn(held, steps) => {
      window.unlock(held.id)
      window.turn(held.id, steps)
    }
    :move(held, place) => window.move(window.place_of(held.id) else never, place)
  }
}

test "from any muddle, hints light a morning without spares in at most two moves for each film" {
  target = mornings.numbered(each(1..=12)).sign
  var rng = random.new(each(0..4))
  var films = target.answer.films.map(it => it.turned(rng.below(24)))
  rng.shuffle(edit films)
  var window = Stack.of_films(films) else never
  for _ in 0..2 * films.size { follow(next_hint(target, window) else break, edit window) }

  expect target.is_lit_by(window)
}

// Follows the hints as a player would, and returns what they said.
fn follow_to_the_end(target: Sign, take window: Stack) -> List<Text> {
  each_film = if target.answer.sill.is_empty() { 3 } else { 4 }
  var said = List<Text>()
  while next_hint(target, window) is some(offered) {
    said.push(offered.text())
    expect said.size <= each_film * (window.films.size + window.sill.size)
    follow(offered, edit window)
    expect window.films.size <= target.answer.films.size
  }

  expect target.is_lit_by(window)
  said
}

test "from any window, hints light a morning with spares" {
  target = mornings.numbered(each(13..=mornings.count)).sign
  var rng = random.new(each(0..8))
  var films = (target.answer.films + target.answer.sill).map(it => it.turned(rng.below(24)))
  rng.shuffle(edit films)
  hung = rng.between(0, target.answer.films.size)
  _ = follow_to_the_end(target, Stack.of_films(films[..hung], sill: films[hung..]) else never)
}

test "each morning with spares takes more hints than the one before" {
  counts = List.filled_by(6, i => {
    puzzle = mornings.numbered(13 + i)
    follow_to_the_end(puzzle.sign, puzzle.start).size
  })

  expect counts == counts.sorted() and Set.of(counts).size == 6
}

test "a reversible film is turned over after all, if a patch that touches it needs that" {
  made = opened(touching_an_edge)
  expect follow_to_the_end(made.sign, made.start)
    == ["Turn Beam 1 counterclockwise by 75°.", "Turn Beam 1 clockwise by 180°."]
}

test "hints light a sign whose patch touches an edge, from every turn and in either order" {
  target = Sign(stack_of([disc(2), Cut { shape: :beam, radius: 90 }]), [Spot(1, 0)])
  var window = copy target.answer
  window.turn(1, each(0, 5, 12))
  window.turn(2, each(0..24))
  window.move(0, each(0, 1))
  _ = follow_to_the_end(target, window)
}

test "hints light homemade signs of every size, whose patches lie across edges" (seed: Int) {
  var rng = random.new(seed)
  var answer = Stack(), muddled = Stack(), spots = List<Spot>()
  for id in 1..=rng.between(1, 7) {
    cut = Cut {
      shape: rng.choice(Shape.all) else never,
      radius: rng.between(10, 130),
      x: rng.between(-80, 80),
      y: rng.between(-80, 80),
      grain: rng.below(12),
    }

    added = Film { id, cut, turn: rng.below(24) }
    answer.add(added)
    spots.push(nearest_spot(rng.choice(added.outline()) else never))
    muddled.add(added.turned(rng.below(24)))
    muddled.move(id - 1, rng.below(id))
  }

  _ = follow_to_the_end(Sign(answer, spots), muddled)

  // Then some of the films are made spares, and the hooks are filled at random.
  for id in 1..=7 {
    if rng.chance(0.3) { answer.put_on_sill(id) }
  }

  while muddled.films.size > answer.films.size { muddled.put_on_sill(rng.between(1, 7)) }
  _ = follow_to_the_end(Sign(answer, spots), muddled)
}

test "hints take spares down in stack order, then hang what's missing by number, and go on" {
  var answer = stack_of([disc(0), disc(4), disc(6), disc(5), disc(3)])
  for id in [2, 4] { answer.put_on_sill(id) }
  answer.move(2, 1)
  var window = answer.turned(5, 1)
  for id in [5, 1] { window.put_on_sill(id) }
  for id in [4, 2] { window.hang(id) }
  expect follow_to_the_end(Sign(answer, [Spot(0, 0)]), window) == [
    "Put Disc 4 on the sill.",
    "Put Disc 2 on the sill.",
    "Hang Disc 1.",
    "Hang Disc 5.",
    "Turn Disc 5 counterclockwise by 15°.",
    "Make Disc 5 the second film in the stack.",
  ]
}

test "there's no hint for a window that's lit with a spare" {
  asked = puzzle_with_spare()
  var window = copy asked.start
  for id in [1, 4, 2] { window.hang(id) }
  expect next_hint(asked.sign, window)?.text() == "Put Heart 4 on the sill."
  expect next_hint(asked.sign, window.turned(4, 1)) is none
}

test "a hint that turns a locked film says to unlock it, and does both" {
  puzzle = mornings.numbered(1)
  window = with_locked(puzzle.start, [1, 2])
  offered = next_hint(puzzle.sign, window) else never
  expect offered.text(locked: window.locked) == "Unlock Heart 2, and turn it clockwise by 60°."
  expect offered.text(locked: Set.of([1])) == "Turn Heart 2 clockwise by 60°."
  expect offered.applied_to(window) == with_locked(puzzle.sign.answer, [1])
}

test "a player who locks every film before each hint gets the same hints, and lights the sign" {
  puzzle = mornings.numbered(each(1..=mornings.count))
  var window = copy puzzle.start
  for said in follow_to_the_end(puzzle.sign, puzzle.start) {
    for id in 1..=7 { window.lock(id) }
    offered = next_hint(puzzle.sign, window) else panic("the hints ran out")
    expect offered.text() == said
    window = offered.applied_to(window)
  }

  expect puzzle.sign.is_lit_by(window)
}

test "a hint selects its film, and goes once it's out of date" with test_tabs {
  tab = open_tab("/?morning=2")
  tab.click("Hint")
  expect tab.texts(css(".hint span")) == ["Turn Disc 1 counterclockwise by 30°."]
  expect tab.attribute("Disc 1", "aria-pressed") == "true"
  tab.click("Turn Disc 1 counterclockwise")
  expect tab.count(css(".hint")) == 0
  tab.click("Hint")
  tab.click("Show me")
  expect films(tab)[0] == "Disc 1 grain 0°"
}
