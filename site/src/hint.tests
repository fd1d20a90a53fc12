import random
import ./mornings { MorningNumber }

fn first_hint(number: MorningNumber) -> Text? {
  puzzle = mornings.numbered(number)
  next_hint(puzzle.sign, puzzle.start)?.text()
}

expect first_hint(1) == "Turn Heart 2 clockwise by 60°."
expect first_hint(2) == "Turn Disc 1 counterclockwise by 30°."
expect first_hint(3) == "Make Star 3 the second film in the stack."

test "a disc that's upside down isn't worth a hint" {
  puzzle = mornings.numbered(1)
  var window = copy puzzle.start
  window.turn(1, 12)
  expect next_hint(puzzle.sign, window)?.text() == first_hint(1)
}

test "from any muddle, hints light the sign in at most two moves for each film" {
  target = mornings.numbered(each(1..=mornings.count)).sign
  var rng = random.new(each(0..4))
  var films = target.answer.films.map(it => it.turned(rng.below(24)))
  rng.shuffle(edit films)
  var window = Stack.of_films(films) else never
  for _ in 0..2 * films.size {
    match next_hint(target, window) else break {
      :turn(held, steps) => window.turn(held.id, steps)
      :move(held, place) => window.move(window.place_of(held.id) else never, place)
    }
  }

  expect target.is_lit_by(window)
}
