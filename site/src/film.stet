// A film is a shape that's pinned to the pane. Turning it about its pin turns its outline and its
// grain together, since both are worked out from the one number.
import json { Json }
import ./angle { Grain, Turn, full_turn, half_turn }
import ./plane { Point }
import ./shapes { Shape }

pub const max_films = 7
pub const farthest_pin = 80
pub const smallest_radius = 10
pub const largest_radius = 130

// A film keeps its number wherever it goes in the stack.
pub type FilmId = Int where 1 <= it <= max_films
pub type PinOffset = Int where -farthest_pin <= it <= farthest_pin
pub type Radius = Int where smallest_radius <= it <= largest_radius

// All that's settled once a film has been cut and pinned. `grain` is its grain when it's upright.
pub data Cut is Json {
  shape: Shape,
  radius: Radius,
  x: PinOffset = 0,
  y: PinOffset = 0,
  grain: Grain = 0,
}

pub data Film is Json { key id: FilmId, cut: Cut, turn: Turn = 0 }

pub fn Cut.pin(self) -> Point { Point(F64(@x), F64(@y)) }

pub fn Cut.pinned_near(self, point: Point) -> Cut {
  Cut {
    ..self,
    x: point.x.round().to_int_clamped(-farthest_pin, farthest_pin),
    y: point.y.round().to_int_clamped(-farthest_pin, farthest_pin),
  }
}

// The outline on the pane. `turn` has a fraction only in the picture of a film that's swinging.
pub fn Cut.outline(self, turn: F64) -> List<Point> {
  up = Point.toward(angle.radians(turn), F64(@radius) / 100.0)
  right = Point(-up.y, up.x)
  @shape.outline().map(point => @pin() + right * point.x - up * point.y)
}

pub fn Film.outline(self) -> List<Point> { @cut.outline(F64(@turn)) }

pub fn Film.grain(self) -> Grain { (@cut.grain + @turn) % half_turn }

pub fn Film.name(self) -> Text { "{@cut.shape.label} {@id}" }

pub fn Film.turned(self, steps: Int) -> Film {
  claim result.id == @id and result.cut == @cut
  claim result.turn == (@turn + steps).floor_mod(24)
  claim result.grain() == (@grain() + steps).floor_mod(12)

  Film { ..self, turn: (@turn + steps.floor_mod(full_turn)) % full_turn }
}

// The same outline, cut again so that its grain now runs this way.
pub fn Film.with_grain(self, grain: Grain) -> Film {
  claim result.grain() == grain and result.turn == @turn

  Film { ..self, cut: Cut { ..@cut, grain: (grain - @turn).floor_mod(half_turn) } }
}
