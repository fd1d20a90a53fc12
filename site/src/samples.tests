// Films, stacks and links for the tests.
import ./angle { Grain }
import ./design { Design }
import ./film { Cut, Film, FilmId, PinOffset, Radius }
import ./postcard { Note, Postcard, max_note_length }
import ./puzzle { Puzzle }
import ./sign { Sign, Spot }
import ./stack { Stack }

pub fn disc(grain: Grain, x: PinOffset = 0, radius: Radius = 50) -> Cut {
  Cut { shape: :disc, radius, x, grain }
}

// The films are upright, and are numbered from 1.
pub fn stack_of(cuts: [Cut]) -> Stack {
  films = List.filled_by(cuts.size, i => Film { id: i + 1, cut: cuts[i] })
  Stack.of_films(films) else panic("the numbers all differ")
}

pub fn with_on_sill(take stack: Stack, ids: [FilmId]) -> Stack {
  for id in ids { stack.put_on_sill(id) }
  stack
}

pub fn with_locked(take stack: Stack, ids: [FilmId]) -> Stack {
  for id in ids { stack.lock(id) }
  stack
}

// Two crossed discs with a star between them, and a heart to spare.
pub fn star_and_spare_heart() -> Stack {
  star = Cut { shape: :star, radius: 50, grain: 3 }
  heart = Cut { shape: :heart, radius: 50, grain: 2 }
  var stack = with_on_sill(stack_of([disc(0, radius: 90), disc(6), star, heart]), [4])
  stack.move(2, 1)
  stack
}

// That sign, with all four films on the sill to begin with.
pub fn puzzle_with_spare() -> Puzzle {
  answer = star_and_spare_heart()
  Puzzle(Sign(answer, [Spot(0, 0), Spot(0, 70)]), with_on_sill(answer, [1, 2, 3]))
}

// The address of a friend's sign, which has discs of these grains and a patch in their middle.
pub fn link_to_discs(grains: [Grain], note: Note) -> Text {
  design = Design { stack: stack_of(grains.map(it => disc(it))), spots: [Spot(0, 0)] }
  :link(code) = Postcard { design, note }.offer() else panic("it has no link")
  "/?sign={code}"
}

// The longest note puts the glass lowest on the page.
pub fn wordy_link() -> Text { link_to_discs([0, 6], "W".repeat(max_note_length)) }
