// Films and stacks for the tests of the rules.
import ./angle { Grain }
import ./film { Cut, Film, PinOffset, Radius }
import ./stack { Stack }

pub fn disc(grain: Grain, x: PinOffset = 0, radius: Radius = 50) -> Cut {
  Cut { shape: :disc, radius, x, grain }
}

// The films are upright, and are numbered from 1.
pub fn stack_of(cuts: [Cut]) -> Stack {
  films = List.filled_by(cuts.size, i => Film { id: i + 1, cut: cuts[i] })
  Stack.of_films(films) else panic("the numbers all differ")
}
