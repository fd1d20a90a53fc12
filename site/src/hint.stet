// The next move toward the neighbor's own answer.
import ./angle { degrees, half_turn, quarter_turn, shortest_way }
import ./film { Film }
import ./sign { Sign }
import ./stack { Stack }

pub type Hint = turn(film: Film, steps: Int) | move(film: Film, place: Size)

// Turns come first, since they can be read off the picture, and the order is the better puzzle.
pub fn next_hint(target: Sign, window: Stack) -> Hint? {
  if target.is_lit_by(window) { return none }
  for held in window.films {
    steps = steps_between(held, try target.answer.film(held.id))
    if steps != 0 { return :turn(held, steps) }
  }

  finishing_move(target, window)
    else first_misplaced(target.answer, window)
    else first_reversed(target.answer, window)
}

// A reversible film is the same after half a turn, so it never has more than a quarter to go.
fn steps_between(held: Film, wanted: Film) -> Int {
  steps = shortest_way(held.turn, wanted.turn)
  if not held.cut.shape.is_reversible { return steps }
  (steps + quarter_turn).floor_mod(half_turn) - quarter_turn
}

// Many orders may light a sign, and the player may be one move from an order of their own.
fn finishing_move(target: Sign, window: Stack) -> Hint? {
  for from, held in reverse window.films {
    for to in 0..window.films.size {
      var tried = copy window
      tried.move(from, to)
      if target.is_lit_by(tried) { return :move(held, to) }
    }
  }

  none
}

fn first_misplaced(answer: Stack, window: Stack) -> Hint? {
  for place, wanted in answer.films {
    if window.place_of(wanted.id) != place { return :move(wanted, place) }
  }

  none
}

// Half a turn rounds a reversible film's outline differently, which a patch that exactly touches
// its edge can tell.
fn first_reversed(answer: Stack, window: Stack) -> Hint? {
  for held in window.films {
    if answer.film(held.id)?.turn != held.turn { return :turn(held, half_turn) }
  }

  none
}

pub fn Hint.subject(self) -> Film {
  match self {
    :turn(held, _) | :move(held, _) => held
  }
}

const ordinals = ["first", "second", "third", "fourth", "fifth", "sixth", "seventh"]

pub fn Hint.text(self) -> Text {
  match self {
    :turn(held, steps) if steps > 0 => "Turn {held.name()} clockwise by {degrees(steps)}°."
    :turn(held, steps) => "Turn {held.name()} counterclockwise by {degrees(-steps)}°."
    :move(held, place) => "Make {held.name()} the {ordinals[place]} film in the stack."
  }
}
