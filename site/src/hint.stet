// The next move toward the neighbor's own answer.
import ./angle { degrees, half_turn, quarter_turn, shortest_way }
import ./film { Cut, Film }
import ./sign { Sign }
import ./stack { Stack }

part proofs/hint

pub type Hint = turn(film: Film, steps: Int) | move(film: Film, place: Size)

// Turns come first, since they can be read off the picture, and the order is the better puzzle.
pub fn next_hint(target: Sign, window: Stack) -> Hint? {
  // There's a hint until the sign is lit, and each one brings that nearer.
  claim if window.has_same_films_as(target.answer) { (result is none) == target.is_lit_by(window) }
  claim if window.has_same_films_as(target.answer) and result is some(offered) {
    is_helpful(offered, target, window)
  }

  if target.is_lit_by(window) { return none }
  for held in window.films {
    steps = steps_between(held, try target.answer.film(held.id))
    if steps != 0 { return :turn(held, steps) }
  }

  proof nothing_is_left_to_change(target, window)
  finishing_move(target, window)
    else first_misplaced(target.answer, window)
    else first_reversed(target.answer, window)
}

// A reversible film looks the same after half a turn, so a quarter at most makes it look right.
fn steps_between(held: Film, wanted: Film) -> Int {
  claim (result == 0) == looks_right(held.cut, held.turn, wanted.turn)
  claim looks_right(held.cut, (held.turn + result).floor_mod(24), wanted.turn)

  steps = shortest_way(held.turn, wanted.turn)
  if not held.cut.shape.is_reversible { return steps }
  (steps + quarter_turn).floor_mod(half_turn) - quarter_turn
}

// Many orders may light a sign, and the player may be one move from an order of their own.
fn finishing_move(target: Sign, window: Stack) -> Hint? {
  claim if result is some(offered) {
    offered is :move(_, _) and target.is_lit_by(offered.applied_to(window))
  }

  for held in reverse window.films {
    for to in 0..window.films.size {
      tried = Hint.move(held, to)
      if target.is_lit_by(tried.applied_to(copy window)) { return tried }
    }
  }

  none
}

fn first_misplaced(answer: Stack, window: Stack) -> Hint? {
  claim match result {
    some(:move(wanted, place)) => is_first_misplaced(wanted, place, answer, window)
    some(_) => false
    none => are_in_place(answer, window, answer.films.size)
  }

  for place, wanted in answer.films {
    if window.place_of(wanted.id) != place { return :move(wanted, place) }
  }

  none
}

// Half a turn rounds a reversible film's outline differently, which a patch that exactly touches
// its edge can tell.
fn first_reversed(answer: Stack, window: Stack) -> Hint? {
  claim match result {
    some(:turn(held, steps)) =>
      steps == 12 and window.films.has(held) and answer.film(held.id)?.turn != held.turn
    some(_) => false
    none => every held in window.films { answer.film(held.id)?.turn == held.turn }
  }

  for held in window.films {
    if answer.film(held.id)?.turn != held.turn { return :turn(held, half_turn) }
  }

  none
}

// The window once the hint has been followed.
pub fn Hint.applied_to(self, take window: Stack) -> Stack {
  claim result.has_same_films_as(old window)
  claim result.films.size == old window.films.size
  claim if self is :turn(held, steps) {
    every i, was in old window.films {
      result.films[i] == if was.id == held.id { was.turned(steps) } else { was }
    }
  }

  claim if self is :move(_, _) { is_permutation(result.films, old window.films) }
  claim if self is :move(held, place)
      and (old window).place_of(held.id) is some(from)
      and place < result.films.size {
    result.films[place].id == held.id
      and (every i in 0..min(from, place) { result.films[i] == (old window.films)[i] })
  }

  match self {
    :turn(held, steps) => window.turn(held.id, steps)
    :move(held, place) => if window.place_of(held.id) is some(from) and place < window.films.size {
      window.move(from, place)
    }
  }

  window
}

pub fn Hint.subject(self) -> Film {
  match self {
    :turn(held, _) | :move(held, _) => held
  }
}

const ordinals = ["first", "second", "third", "fourth", "fifth", "sixth", "seventh"]

pub fn Hint.text(self) -> Text {
  match self {
    :turn(held, steps) if steps > 0 => "Turn {held.name()} clockwise by {degrees(steps)}°."
    :turn(held, steps) => "Turn {held.name()} counterclockwise by {degrees(-steps)}°."
    :move(held, place) => "Make {held.name()} the {ordinals[place]} film in the stack."
  }
}
