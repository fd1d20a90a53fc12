// What a press on the window takes hold of, and what dragging it does.
import ./angle { radians }
import ./film { Cut, Film, FilmId }
import ./pane { Pane }
import ./plane { Point, half_pane }
import ./sign { Spot }
import ./stack { Stack }

// Handles may stick out over the frame, which ends this far from the middle of the pane.
pub const half_frame = 110.0
pub const handle_radius = 4.6

// A handle can be caught from a little way off, and a tap may wobble without becoming a drag.
const catch_radius = 8.0
const wobble = 2.5

pub type Grip = probing | turning(FilmId) | carrying(FilmId)

pub data Gesture { pointer: Int, grip: Grip, from: Point, to: Point, is_drag: Bool = false }

// A handle is at the top of its film, or nearer if it would otherwise swing out of the frame.
pub fn handle_reach(cut: Cut) -> F64 {
  room = half_pane + 3.0 - F64(max(cut.x.abs(), cut.y.abs()))
  min(F64(max(cut.radius, 28)), room)
}

pub fn handle_of(cut: Cut, turn: F64) -> Point {
  cut.pin() + Point.toward(radians(turn), handle_reach(cut))
}

// A press takes the nearest handle, or else the smallest film that's under it. One on bare glass
// sweeps the side view across the window.
pub fn grip_at(pane: Pane, point: Point, selected: FilmId?, has_loose_pins: Bool = false) -> Grip {
  claim has_loose_pins or result is not :carrying(_)

  if handle_at(pane, point, selected) is some(held) { return :turning(held.id) }
  held = pane.films_at(point).min_by(it => (it.cut.radius, it.id != selected)) else return :probing
  if has_loose_pins { :carrying(held.id) } else { :turning(held.id) }
}

// Where handles lie on one another, the selected film's is on top, and then the later film's.
fn handle_at(pane: Pane, point: Point, selected: FilmId?) -> Film? {
  films = pane.layers.reversed().map(layer => layer.film)
  nearest = try films.min_by(it => (distance_to_handle(it, point), it.id != selected))
  if distance_to_handle(nearest, point) <= catch_radius { nearest } else { none }
}

fn distance_to_handle(held: Film, point: Point) -> F64 {
  handle_of(held.cut, F64(held.turn)).distance_to(point)
}

// The spot that a tap asks about. One on a patch's ring or its letter means the middle of the
// patch.
pub fn aim(tap: Point, spots: [Spot]) -> Point {
  toward_letter = Point(2, -2)
  near = spots.map(spot => spot.point()).filter(it => tap.distance_to(it + toward_letter) <= 6.5)
  near.min_by(it => tap.distance_to(it)) else tap
}

pub fn Gesture.moved_to(self, point: Point) -> Gesture {
  claim result.grip == @grip

  Gesture { ..self, to: point, is_drag: @is_drag or @from.distance_to(point) > wobble }
}

pub fn Gesture.film(self) -> FilmId? {
  match @grip {
    :turning(id) | :carrying(id) => id
    :probing => none
  }
}

// The stack as it would be if the pointer were let go now.
pub fn Gesture.applied_to(self, take films: Stack) -> Stack {
  // A drag changes only the film that's held, and unless it's carrying that, only its turn.
  claim result.films.size == old films.films.size
  claim every i, was in old films.films { @film() == was.id or result.films[i] == was }
  claim @grip is :carrying(_) or result.has_same_films_as(old films)

  if @is_drag and @film() is some(id) and films.film(id) is some(held) {
    pin = held.cut.pin()
    if @grip is :carrying(_) {
      films.recut(id, held.cut.pinned_near(pin + @to - @from))
    } else {
      swept = pin.bearing_to(@to) - pin.bearing_to(@from)
      films.turn(id, (swept / radians(1)).round().to_int_clamped())
    }
  }

  films
}
