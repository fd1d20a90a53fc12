// What someone is working on, and every way that they can change it.
import ./design { Design }
import ./film { FilmId }
import ./gesture { Gesture }
import ./hint { Hint }
import ./puzzle { Puzzle }
import ./stack { Stack }

// `given` is the stack that a puzzle begins with. The workshop has none, and may cut any films.
pub type Bench { pub readonly design: Design, pub readonly given: Stack? }
  // Play only turns and reorders. The steps to undo are benches too, so this covers them.
  claim if @given is some(given) { @design.stack.has_same_films_as(given) }

// `left` is the window as the player last left it.
pub fn Bench.for_puzzle(asked: Puzzle, take left: Stack) -> Bench {
  require left.has_same_films_as(asked.sign.answer)
  claim result.given == asked.start and result.design.stack == left

  spots = asked.sign.patches.map(patch => patch.spot)
  Bench { design: Design { stack: left, spots }, given: asked.start }
}

pub fn Bench.for_workshop(take draft: Design) -> Bench { Bench { design: draft, given: none } }

// Where pins are loose, dragging a film carries it about, and only its handle turns it.
pub fn Bench.has_loose_pins(self) -> Bool { @given is none }

pub fn Bench.turned(self, id: FilmId, steps: Int) -> Bench {
  claim result.given == @given and result.design.spots == @design.spots
  claim result.design.stack == @design.stack.turned(id, steps)

  @restacked(@design.stack.turned(id, steps))
}

pub fn Bench.moved(self, from: Size, to: Size) -> Bench {
  require from < @design.stack.films.size and to < @design.stack.films.size
  claim result.given == @given and result.design.spots == @design.spots
  claim result.design.stack.films[to] == @design.stack.films[from]
  claim is_permutation(result.design.stack.films, @design.stack.films)

  var films = @design.stack
  films.move(from, to)
  @restacked(films)
}

pub fn Bench.dragged(self, drag: Gesture) -> Bench {
  require @has_loose_pins() or drag.grip is not :carrying(_)
  claim result.given == @given and result.design.spots == @design.spots
  claim result.design.stack == drag.applied_to(@design.stack)

  @restacked(drag.applied_to(@design.stack))
}

pub fn Bench.hinted(self, offered: Hint) -> Bench {
  claim result.given == @given and result.design.stack == offered.applied_to(@design.stack)

  @restacked(offered.applied_to(@design.stack))
}

pub fn Bench.started_over(self) -> Bench {
  claim result.given == @given and result.design.stack == @given

  @restacked(@given else panic("only a puzzle has a start"))
}

pub fn Bench.redesigned(self, take next: Design) -> Bench {
  require @has_loose_pins()

  Bench.for_workshop(next)
}

// The same puzzle or workshop, as another tab has left it.
pub fn Bench.caught_up(self, take theirs: Design) -> Bench {
  require if @given is some(given) { theirs.stack.has_same_films_as(given) }
  claim result.given == @given and result.design == theirs

  Bench { design: theirs, given: @given }
}

fn Bench.restacked(self, take films: Stack) -> Bench {
  proved require if @given is some(given) { films.has_same_films_as(given) }

  Bench { design: Design { ..@design, stack: films }, given: @given }
}
