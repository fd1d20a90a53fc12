import random
import ./design { nearest_spot }
import ./film { Cut }
import ./mornings { MorningNumber }
import ./samples { disc, stack_of }
import ./sent_links { opened, touching_an_edge }
import ./shapes { Shape }
import ./sign { Spot }

fn first_hint(number: MorningNumber) -> Text? {
  puzzle = mornings.numbered(number)
  next_hint(puzzle.sign, puzzle.start)?.text()
}

expect first_hint(1) == "Turn Heart 2 clockwise by 60°."
expect first_hint(2) == "Turn Disc 1 counterclockwise by 30°."
expect first_hint(3) == "Make Star 3 the second film in the stack."

test "a disc that's upside down isn't worth a hint" {
  puzzle = mornings.numbered(1)
  var window = copy puzzle.start
  window.turn(1, 12)
  expect next_hint(puzzle.sign, window)?.text() == first_hint(1)
}

test "from any muddle, hints light the sign in at most two moves for each film" {
  target = mornings.numbered(each(1..=mornings.count)).sign
  var rng = random.new(each(0..4))
  var films = target.answer.films.map(it => it.turned(rng.below(24)))
  rng.shuffle(edit films)
  var window = Stack.of_films(films) else never
  for _ in 0..2 * films.size {
    match next_hint(target, window) else break {
      :turn(held, steps) => window.turn(held.id, steps)
      :move(held, place) => window.move(window.place_of(held.id) else never, place)
    }
  }

  expect target.is_lit_by(window)
}

// Follows the hints as a player would, and returns what they said.
fn follow_to_the_end(target: Sign, take window: Stack) -> List<Text> {
  var said = List<Text>()
  while next_hint(target, window) is some(offered) {
    said.push(offered.text())
    expect said.size <= 3 * window.films.size
    match offered {
      :turn(held, steps) => window.turn(held.id, steps)
      :move(held, place) => window.move(window.place_of(held.id) else never, place)
    }
  }

  expect target.is_lit_by(window)
  said
}

test "a reversible film is turned over after all, if a patch that touches it needs that" {
  made = opened(touching_an_edge)
  expect follow_to_the_end(made.sign, made.start)
    == ["Turn Beam 1 counterclockwise by 75°.", "Turn Beam 1 clockwise by 180°."]
}

test "hints light a sign whose patch touches an edge, from every turn and in either order" {
  target = Sign(stack_of([disc(2), Cut { shape: :beam, radius: 90 }]), [Spot(1, 0)])
  var window = copy target.answer
  window.turn(1, each(0, 5, 12))
  window.turn(2, each(0..24))
  window.move(0, each(0, 1))
  _ = follow_to_the_end(target, window)
}

test "hints light homemade signs of every size, whose patches lie across edges" (seed: Int) {
  var rng = random.new(seed)
  var answer = Stack(), muddled = Stack(), spots = List<Spot>()
  for id in 1..=rng.between(1, 7) {
    cut = Cut {
      shape: rng.choice(Shape.all) else never,
      radius: rng.between(10, 130),
      x: rng.between(-80, 80),
      y: rng.between(-80, 80),
      grain: rng.below(12),
    }

    added = Film { id, cut, turn: rng.below(24) }
    answer.add(added)
    spots.push(nearest_spot(rng.choice(added.outline()) else never))
    muddled.add(added.turned(rng.below(24)))
    muddled.move(id - 1, rng.below(id))
  }

  _ = follow_to_the_end(Sign(answer, spots), muddled)
}
