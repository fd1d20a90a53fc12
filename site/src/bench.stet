// What someone is working on, and every way that they can change it.
import ./design { Design, Draft }
import ./film { FilmId }
import ./gesture { Gesture }
import ./hint { Hint }
import ./pane { Pane }
import ./puzzle { Puzzle }
import ./stack { Stack }

// `given` is the puzzle that's being played. The workshop has none, and may cut any films.
pub type Bench { pub readonly design: Design, pub readonly given: Puzzle? }
  // Play only turns, locks and reorders films, and moves them between the hooks and the sill. The
  // steps to undo are benches too, so this covers them.
  claim if @given is some(given) { @design.stack.fits(given.sign.answer) }
  // The workshop has no locks, and no more patches than a link can carry.
  claim if @is_workshop() { @design.is_draft() }

// No film of a puzzle is ever lost, doubled or altered, none is added, and no hook has two.
pub proof fn each_film_is_in_one_place(bench: Bench, given: Puzzle) {
  require bench.given == given

  spec ours = bench.design.stack.films + bench.design.stack.sill
  spec theirs = given.sign.answer.films + given.sign.answer.sill
  claim ours.all_distinct(it => it.id)
  claim every wanted in theirs { ours.any(it => it.id == wanted.id and it.cut == wanted.cut) }
  claim every held in ours { theirs.any(it => it.id == held.id) }
  claim bench.design.stack.films.size <= given.sign.answer.films.size
}

// All light, side views and verdicts are read from the pane.
pub proof fn a_lock_changes_no_light(bench: Bench, id: FilmId) {
  spec before = bench.design.stack
  spec after = bench.lock_toggled(id).design.stack
  claim identical(Pane(after), Pane(before))
  claim if bench.given is some(given) {
    given.sign.is_lit_by(after) == given.sign.is_lit_by(before)
  }
}

// `left` is the window as the player last left it.
pub fn Bench.for_puzzle(asked: Puzzle, take left: Stack) -> Bench {
  require left.fits(asked.sign.answer)
  claim result.given == asked and result.design.stack == left

  spots = asked.sign.patches.map(patch => patch.spot)
  Bench { design: Design { stack: left, spots }, given: asked }
}

pub fn Bench.for_workshop(take draft: Draft) -> Bench { Bench { design: draft, given: none } }

pub fn Bench.is_workshop(self) -> Bool {
  // The other claims ask this too, so a slip here mustn't change what they say.
  claim result == (@given is none)

  @given is none
}

pub fn Bench.has_sill(self) -> Bool {
  given = @given else return true
  not given.sign.answer.sill.is_empty()
}

// This is none in the workshop, where hooks never run out.
pub fn Bench.free_hooks(self) -> Size? {
  (try @given).sign.answer.films.size - @design.stack.films.size
}

pub fn Bench.hung(self, id: FilmId) -> Bench {
  claim result.given == @given and result.design.spots == @design.spots

  // A film on the sill is hung last, unless every hook is taken.
  spec was = @design.stack
  spec is_full = @given is some(given) and was.films.size == given.sign.answer.films.size
  claim if was.on_sill(id) is some(taken) and not is_full {
    result.design.stack.films == was.films + [taken]
  } else {
    result.design.stack == was
  }

  claim every other: FilmId { result.design.stack.anywhere(other) == was.anywhere(other) }
  claim result.design.stack.locked == was.locked

  var films = @design.stack
  if @free_hooks() != 0 { films.hang(id) }
  @restacked(films)
}

pub fn Bench.put_on_sill(self, id: FilmId) -> Bench {
  claim result.given == @given and result.design.spots == @design.spots

  // A hanging film goes to the sill, unless the sign has no spares.
  spec was = @design.stack
  spec has_no_spares = @given is some(given) and given.sign.answer.sill.is_empty()
  claim if was.film(id) is some(taken) and not has_no_spares {
    result.design.stack.on_sill(id) == taken
      and result.design.stack.films == was.films.filter(it => it.id != id)
  } else {
    result.design.stack == was
  }

  claim every other: FilmId { result.design.stack.anywhere(other) == was.anywhere(other) }
  claim every other: FilmId {
    result.design.stack.locked.has(other)
      == (was.locked.has(other) and (other != id or has_no_spares))
  }

  var films = @design.stack
  if @has_sill() { films.put_on_sill(id) }
  @restacked(films)
}

// Locks a hanging film of a puzzle, or unlocks it if it's locked.
pub fn Bench.lock_toggled(self, id: FilmId) -> Bench {
  claim result.given == @given and result.design.spots == @design.spots

  spec was = @design.stack
  spec is_lockable = not @is_workshop() and was.film(id) is not none
  claim result.design.stack.films == was.films and result.design.stack.sill == was.sill
  claim every other: FilmId {
    (result.design.stack.locked.has(other) != was.locked.has(other))
      == (other == id and is_lockable)
  }

  var films = @design.stack
  if films.locked.has(id) { films.unlock(id) } else if not @is_workshop() { films.lock(id) }
  @restacked(films)
}

pub fn Bench.turned(self, id: FilmId, steps: Int) -> Bench {
  claim result.given == @given and result.design.spots == @design.spots
  claim result.design.stack == @design.stack.turned(id, steps)

  @restacked(@design.stack.turned(id, steps))
}

pub fn Bench.moved(self, from: Size, to: Size) -> Bench {
  require from < @design.stack.films.size and to < @design.stack.films.size
  claim result.given == @given and result.design.spots == @design.spots
  claim result.design.stack.films[to] == @design.stack.films[from]
  claim is_permutation(result.design.stack.films, @design.stack.films)
  claim result.design.stack.sill == @design.stack.sill
  claim result.design.stack.locked == @design.stack.locked

  var films = @design.stack
  films.move(from, to)
  @restacked(films)
}

pub fn Bench.dragged(self, drag: Gesture) -> Bench {
  require @is_workshop() or drag.grip is not :carrying(_)
  claim result.given == @given and result.design.spots == @design.spots
  claim result.design.stack == drag.applied_to(@design.stack)

  @restacked(drag.applied_to(@design.stack))
}

pub fn Bench.hinted(self, offered: Hint) -> Bench {
  require if @given is some(given) { offered.applied_to(@design.stack).fits(given.sign.answer) }
  claim result.given == @given and result.design.stack == offered.applied_to(@design.stack)

  @restacked(offered.applied_to(@design.stack))
}

pub fn Bench.started_over(self) -> Bench {
  claim result.given == @given and result.design.stack == @given?.start
  claim result.design.stack.locked.is_empty()

  @restacked(@given?.start else panic("only a puzzle has a start"))
}

pub fn Bench.redesigned(self, take next: Draft) -> Bench {
  require @is_workshop()

  Bench.for_workshop(next)
}

// The same puzzle or workshop, as another tab has left it.
pub fn Bench.caught_up(self, take theirs: Design) -> Bench {
  require if @given is some(given) { theirs.stack.fits(given.sign.answer) }
  require if @is_workshop() { theirs.is_draft() }
  claim result.given == @given and result.design == theirs

  Bench { design: theirs, given: @given }
}

// Every move in a puzzle comes through here.
fn Bench.restacked(self, take films: Stack) -> Bench {
  proved require if @given is some(given) { films.fits(given.sign.answer) }
  proved require if @is_workshop() { films.locked.is_empty() }

  // A film keeps its turn for as long as it's locked.
  proved require every id in films.locked { films.film(id) == @design.stack.film(id) }

  Bench { design: Design { ..@design, stack: films }, given: @given }
}
