import ./band { percent_text }
import ./film { Cut, Film }
import ./gesture { label_zoom, letter_of, letter_radius, ring_radius, ring_width, stud_outline }
import ./pane { Pane }
import ./plane { ring }
import ./sign { patch_radius }
import ./stack { Stack }

expect all.size == count

test "each morning begins unlit, and its own films can light it" {
  puzzle = all[each(0..all.size)].puzzle()
  expect not puzzle.sign.is_lit_by(puzzle.start)
  var stack = puzzle.start
  for spare in puzzle.sign.answer.sill { stack.put_on_sill(spare.id) }
  for wanted in puzzle.sign.answer.films { stack.hang(wanted.id) }
  for place, wanted in puzzle.sign.answer.films {
    stack.move(stack.place_of(wanted.id) else panic("a film is missing"), place)
    stack.turn(wanted.id, wanted.turn - stack.films[place].turn)
  }

  expect puzzle.sign.is_lit_by(stack)
}

test "a film that's a step out spoils its sign" {
  target = all[each(0..all.size)].puzzle().sign
  for wanted in target.answer.films {
    for steps in [-1, 1] {
      var stack = copy target.answer
      stack.turn(wanted.id, steps)
      expect not target.is_lit_by(stack)
    }
  }
}

test "from the third morning on, the right turns aren't enough in the starting order" {
  target = all[each(2..all.size)].puzzle().sign
  unshuffled = Stack.of_films(target.answer.films.sorted_by(it => it.id)) else never
  expect not target.is_lit_by(unshuffled)
}

test "each patch lies clear of every edge in the finished sign" {
  target = all[each(0..all.size)].puzzle().sign
  pane = Pane(target.answer)
  for patch in target.patches {
    middle = patch.spot.point()
    for point in ring(middle, patch_radius + 0.3, 60) {
      expect pane.films_at(point) == pane.films_at(middle)
    }
  }
}

test "a morning has at most ten patches, and no ring or letter touches another patch's" {
  spots = all[each(0..all.size)].spots
  expect spots.size <= 10
  zoom = label_zoom(each(200.0, 480.0, 760.0))
  marks = spots.map(it => [
    (it.point(), ring_radius + ring_width / 2.0),
    (letter_of(it, zoom), letter_radius * zoom + stud_outline / 2.0),
  ])

  for i, mark in marks {
    for (middle, radius) in mark {
      expect marks[..i].all(other => other.all(it => it.0.distance_to(middle) > it.1 + radius))
    }
  }
}

test "the sunrise gets brighter with each film that's added" {
  // With n of the slanted films, a patch has 50% × cos²(15°)ⁿ × sin²(15° × n).
  pane = Pane(sunrise.puzzle().sign.answer)
  found = sunrise.spots.map(spot => pane.brightness_at(spot.point())).sorted()
  expect found.map(it => percent_text(it)) == ["0%", "3.1%", "10.9%", "20.3%", "28.4%", "32.9%"]
}

// The ring that's drawn round a patch hides its outer 0.35 units.
test "at no turn can a film's tip slip into view in a patch without being measured" {
  target = all[each(0..all.size)].puzzle().sign
  for held in target.answer.films + target.answer.sill {
    for steps in 0..24 {
      alone = Pane(Stack.of_films([held.turned(steps)]) else never)
      for patch in target.patches {
        reading = sign.measure(alone, patch.spot)
        middle = patch.spot.point()
        intrudes = alone.layers[0].outline.any(it => it.distance_to(middle) < patch_radius - 0.35)
        expect not intrudes or reading.darkest != reading.brightest
      }
    }
  }
}

test "only mornings 13 to 18 have spares, and from 15 on one of them begins on a hook" {
  number = each(1..=count)
  puzzle = numbered(number)
  answer = puzzle.sign.answer
  expect if number <= 12 { answer.sill.is_empty() } else { 1 <= answer.sill.size <= 3 }
  expect answer.films.any(it => puzzle.start.on_sill(it.id) is not none) == (number >= 13)
  expect answer.sill.any(it => puzzle.start.film(it.id) is not none) == (number >= 15)
}

fn are_twins(one: Film, other: Film) -> Bool {
  one.cut.grain != other.cut.grain and one.cut == Cut { ..other.cut, grain: one.cut.grain }
}

test "at least three mornings have a spare that's a needed film's twin" {
  answers = puzzles.map(it => copy it.sign.answer)
  expect answers.count(it => it.sill.any(spare => it.films.any(held => are_twins(held, spare))))
    >= 3
}

test "no two mornings have the same words" {
  words = all.flat_map(it => [it.title, it.note, it.tip, it.reply])
  expect Set.of(words).size == 4 * count
}
