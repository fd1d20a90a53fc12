// The next move toward the neighbor's own answer.
import ./angle { degrees, half_turn, quarter_turn, shortest_way }
import ./film { Cut, Film, FilmId }
import ./sign { Sign }
import ./stack { Stack, count_ids, has_id }

part proofs/hint

pub type Hint =
  | put_on_sill(film: Film)
  | hang(film: Film)
  | turn(film: Film, steps: Int)
  | move(film: Film, place: Size)

pub fn next_hint(target: Sign, window: Stack) -> Hint? {
  // There's a hint until the sign is lit. Each one brings that nearer, and can be followed.
  claim if window.fits(target.answer) { (result is none) == target.is_lit_by(window) }
  claim if window.fits(target.answer) and result is some(offered) {
    is_helpful(offered, target, window)
  }

  claim if window.fits(target.answer) and result is some(offered) {
    offered.applied_to(window).fits(target.answer)
  }

  if target.is_lit_by(window) { return none }

  // There are few films, so hanging one more can't run out of memory.
  proof window.count_by_number()
  first_exchange(target.answer, window) else first_adjustment(target, window)
}

// The spares come down first, which frees a hook for each film that's missing.
fn first_exchange(answer: Stack, window: Stack) -> Hint? {
  claim if window.fits(answer) { (result is none) == hangs_right_films(window, answer) }
  claim if window.fits(answer) and result is some(offered) {
    is_first_exchange(offered, answer, window) and offered.applied_to(window).fits(answer)
  }

  if window.films.first_where(it => answer.film(it.id) is none) is some(spare) {
    return :put_on_sill(spare)
  }

  missing = try window.sill.first_where(it => answer.film(it.id) is not none)
  proof a_hook_is_free(missing, answer, window)
  :hang(missing)
}

// Turns come first, since they can be read off the picture, and the order is the better puzzle.
fn first_adjustment(target: Sign, window: Stack) -> Hint? {
  spec is_ready = hangs_right_films(window, target.answer) and not target.is_lit_by(window)
  claim if is_ready {
    result is some(offered) and is_helpful(offered, target, window)
  }

  claim result is none | some(:turn(_, _) | :move(_, _))
  claim if window.fits(target.answer) and result is some(offered) {
    offered.applied_to(window).fits(target.answer)
  }

  for held in window.films {
    steps = steps_between(held, try target.answer.film(held.id))
    if steps != 0 { return :turn(held, steps) }
  }

  proof nothing_is_left_to_change(target, window)
  finishing_move(target, window)
    else first_misplaced(target.answer, window)
    else first_reversed(target.answer, window)
}

// A reversible film looks the same after half a turn, so a quarter at most makes it look right.
fn steps_between(held: Film, wanted: Film) -> Int {
  claim (result == 0) == looks_right(held.cut, held.turn, wanted.turn)
  claim looks_right(held.cut, (held.turn + result).floor_mod(24), wanted.turn)

  steps = shortest_way(held.turn, wanted.turn)
  if not held.cut.shape.is_reversible { return steps }
  (steps + quarter_turn).floor_mod(half_turn) - quarter_turn
}

// Many orders may light a sign, and the player may be one move from an order of their own.
fn finishing_move(target: Sign, window: Stack) -> Hint? {
  claim if result is some(offered) {
    offered is :move(_, _) and target.is_lit_by(offered.applied_to(window))
  }

  for held in reverse window.films {
    for to in 0..window.films.size {
      tried = Hint.move(held, to)
      if target.is_lit_by(tried.applied_to(copy window)) { return tried }
    }
  }

  none
}

fn first_misplaced(answer: Stack, window: Stack) -> Hint? {
  claim match result {
    some(:move(wanted, place)) => is_first_misplaced(wanted, place, answer, window)
    some(_) => false
    none => are_in_place(answer, window, answer.films.size)
  }

  for place, wanted in answer.films {
    if window.place_of(wanted.id) != place { return :move(wanted, place) }
  }

  none
}

// Half a turn rounds a reversible film's outline differently, which a patch that exactly touches
// its edge can tell.
fn first_reversed(answer: Stack, window: Stack) -> Hint? {
  claim match result {
    some(:turn(held, steps)) =>
      steps == 12 and window.films.has(held) and answer.film(held.id)?.turn != held.turn
    some(_) => false
    none => every held in window.films { answer.film(held.id)?.turn == held.turn }
  }

  for held in window.films {
    if answer.film(held.id)?.turn != held.turn { return :turn(held, half_turn) }
  }

  none
}

// The window once the hint has been followed. One that turns a film unlocks it first.
pub fn Hint.applied_to(self, take window: Stack) -> Stack {
  claim never panics
  claim terminates
  claim result.has_same_films_as(old window)
  claim if self is :turn(_, _) | :move(_, _) {
    result.films.size == old window.films.size and result.sill == old window.sill
  }

  claim if self is :turn(held, steps) {
    every i, was in old window.films {
      result.films[i] == if was.id == held.id { was.turned(steps) } else { was }
    }
  }

  // A hint locks nothing, and unlocks only the film that it turns or puts on the sill.
  claim every id: FilmId {
    result.locked.has(id)
      == ((old window.locked).has(id)
        and not (self is :turn(_, _) | :put_on_sill(_) and @subject().id == id))
  }

  claim if self is :move(_, _) { is_permutation(result.films, old window.films) }
  claim if self is :move(held, place)
      and (old window).place_of(held.id) is some(from)
      and place < result.films.size {
    result.films[place].id == held.id
      and (every i in 0..min(from, place) { result.films[i] == (old window.films)[i] })
  }

  match self {
    :put_on_sill(held) => window.put_on_sill(held.id)
    :hang(held) => window.hang(held.id)
    :turn(held, steps) => {
      window.unlock(held.id)
      window.turn(held.id, steps)
    }
    :move(held, place) => if window.place_of(held.id) is some(from) and place < window.films.size {
      window.move(from, place)
    }
  }

  window
}

pub fn Hint.subject(self) -> Film {
  match self {
    :put_on_sill(held) | :hang(held) | :turn(held, _) | :move(held, _) => held
  }
}

const ordinals = ["first", "second", "third", "fourth", "fifth", "sixth", "seventh"]

pub fn Hint.text(self, locked: Set<FilmId> = Set()) -> Text {
  match self {
    :put_on_sill(held) => "Put {held.name()} on the sill."
    :hang(held) => "Hang {held.name()}."
    :turn(held, steps) if locked.has(held.id) => "Unlock {held.name()}, and turn it {way(steps)}."
    :turn(held, steps) => "Turn {held.name()} {way(steps)}."
    :move(held, place) => "Make {held.name()} the {ordinals[place]} film in the stack."
  }
}

fn way(steps: Int) -> Text {
  if steps > 0 {
    "clockwise by {degrees(steps)}°"
  } else {
    "counterclockwise by {degrees(-steps)}°"
  }
}
