import ./angle { Grain, Turn, half_turn }
import ./film { Cut, Film, FilmId, PinOffset, Radius }
import ./shapes { Shape }
import ./sign { Sign, Spot }
import ./stack { Stack }

// A sign to light, the stack that the player begins with, and the words that go with them.
pub type Puzzle {
  pub title: Text,
  pub note: Text,
  pub tip: Text,
  pub reply: Text,
  pub readonly sign: Sign,
  pub readonly start: Stack,
}
  // The player is given the sign's own films, cut and pinned as they are there, and no more of them
  // hang than there are hooks.
  claim @start.fits(@sign.answer)
  // It opens with nothing locked.
  claim @start.locked.is_empty()

pub fn Puzzle.new(
  take target: Sign,
  take start: Stack,
  title: Str = "",
  note: Str = "",
  tip: Str = "",
  reply: Str = "",
) -> Puzzle {
  proved require start.fits(target.answer) and start.locked.is_empty()

  Puzzle { title, note, tip, reply, sign: target, start }
}

// A puzzle in the form that's easiest to write by hand.
pub data Morning {
  title: Text,
  note: Text,
  tip: Text,
  reply: Text,
  pieces: List<Piece>,
  spares: List<Piece> = [],
  spots: List<Spot>,
}

// A film as it lies in the finished sign, how many steps from there it begins, and whether it
// begins on the sill.
pub data Piece { film: Film, askew: Int, on_sill: Bool }

// Here `grain` is the way that the grain runs in the finished sign, once the film has been turned.
pub fn piece(
  id: FilmId,
  shape: Shape,
  radius: Radius = 50,
  x: PinOffset = 0,
  y: PinOffset = 0,
  turn: Turn = 0,
  grain: Grain = 0,
  askew: Int = 0,
  on_sill: Bool = false,
) -> Piece {
  finished = Film { id, cut: Cut { shape, radius, x, y }, turn }.with_grain(grain)
  Piece { film: finished, askew, on_sill }
}

// The films begin in the order of their numbers, so that the numbers give nothing away.
pub fn Morning.puzzle(self) -> Puzzle {
  all = (@pieces + @spares).sorted_by(it => it.film.id)
  var start = stacked(all.map(it => it.film.turned(it.askew)))
  for it in all {
    if it.on_sill { start.put_on_sill(it.film.id) }
  }

  target = Sign(stack_of_pieces(@pieces, spares: @spares), @spots)
  if not start.fits(target.answer) { panic("too many or too few pieces begin on the sill") }
  Puzzle { title: @title, note: @note, tip: @tip, reply: @reply, sign: target, start }
}

pub fn stack_of_pieces(pieces: [Piece], spares: [Piece] = []) -> Stack {
  stacked(pieces.map(it => it.film), sill: spares.map(it => it.film))
}

fn stacked(take films: List<Film>, take sill: List<Film> = []) -> Stack {
  Stack.of_films(films, sill: sill) else panic("two pieces have the same number")
}
