// What a press on the window takes hold of, and what dragging it does.
import ./angle { radians }
import ./film { Cut, Film, FilmId }
import ./pane { Pane }
import ./plane { Point, half_pane }
import ./sign { Spot, patch_radius }
import ./stack { Stack }

// Handles may stick out over the frame, which ends this far from the middle of the pane.
pub const half_frame = 110.0
pub const handle_radius = 4.6

// A patch's ring and letter are painted to these sizes, and take a tap just where they're painted.
pub const ring_radius = patch_radius + 0.4
pub const ring_width = 1.5
pub const letter_radius = 3.0
pub const stud_outline = 0.8

// A handle can be caught from a little way off.
const catch_radius = 8.0

// A finger wobbles as far in a small window as in a large one, so this is in CSS pixels.
const wobble = 8.0

// A place on the screen, in CSS pixels.
pub data Pixel { x: F64, y: F64 }

pub type Grip = probing | turning(FilmId) | carrying(FilmId)

pub data Gesture {
  pointer: Int,
  grip: Grip,
  first_pixel: Pixel,
  from: Point,
  to: Point,
  is_drag: Bool = false,
}

// A handle is at the top of its film, or nearer if it would otherwise swing out of the frame.
pub fn handle_reach(cut: Cut) -> F64 {
  room = half_pane + 3.0 - F64(max(cut.x.abs(), cut.y.abs()))
  min(F64(max(cut.radius, 28)), room)
}

pub fn handle_of(cut: Cut, turn: F64) -> Point {
  cut.pin() + Point.toward(radians(turn), handle_reach(cut))
}

// A press takes the nearest handle, or else the smallest film that's under it. One on bare glass
// sweeps the side view across the window. Films that are `locked` are passed through. Where pins
// are loose, dragging a film carries it about, and only its handle turns it.
pub fn grip_at(
  pane: Pane,
  point: Point,
  selected: FilmId?,
  has_loose_pins: Bool = false,
  locked: Set<FilmId> = Set(),
) -> Grip {
  claim has_loose_pins or result is not :carrying(_)
  claim if result is :turning(id) | :carrying(id) { not locked.has(id) }

  free = Pane { layers: pane.layers.filter(layer => not locked.has(layer.film.id)) }
  if handle_at(free, point, selected) is some(held) { return :turning(held.id) }
  held = free.films_at(point).min_by(it => (it.cut.radius, it.id != selected)) else return :probing
  if has_loose_pins { :carrying(held.id) } else { :turning(held.id) }
}

// A press takes what it would if the locked films weren't there.
pub proof fn a_press_passes_through_locks(
  whole: Stack,
  rest: Stack,
  point: Point,
  selected: FilmId?,
) {
  require rest.films == whole.films.filter(it => not whole.locked.has(it.id))
  claim grip_at(Pane(whole), point, selected, locked: whole.locked)
    == grip_at(Pane(rest), point, selected)

  prove identical(
    Pane(whole).layers.filter(layer => not whole.locked.has(layer.film.id)),
    Pane(rest).layers,
  )
}

// Where handles lie on one another, the selected film's is on top, and then the later film's.
fn handle_at(pane: Pane, point: Point, selected: FilmId?) -> Film? {
  films = pane.layers.reversed().map(layer => layer.film)
  nearest = try films.min_by(it => (distance_to_handle(it, point), it.id != selected))
  if distance_to_handle(nearest, point) <= catch_radius { nearest } else { none }
}

fn distance_to_handle(held: Film, point: Point) -> F64 {
  handle_of(held.cut, F64(held.turn)).distance_to(point)
}

// Labels are enlarged in a window that's few pixels wide, where they couldn't otherwise be read.
pub fn label_zoom(width: F64) -> F64 { (480.0 / width).clamp(0.8, 1.3) }

// The middle of the stud that has a patch's letter.
pub fn letter_of(spot: Spot, zoom: F64) -> Point {
  spot.point() + Point(1, -1) * (2.2 + 2.2 * zoom)
}

// The spot that a tap asks about, which is the middle of a patch or else the very spot tapped.
// `zoom` is none while the patches' rings and letters aren't drawn.
pub fn aim(tap: Point, pane: Pane, spots: [Spot], zoom: F64?) -> Point {
  // Except on a ring or a letter, the side view has just the films that cover the tap.
  claim spots.any(it => is_on_mark(tap, it, zoom)) or pane.films_at(result) == pane.films_at(tap)

  spec meant = spots.filter(it => is_on_mark(tap, it, zoom) or is_near_and_alike(tap, it, pane))
  claim if meant.is_empty() {
    identical(result, tap)
  } else {
    any spot in meant { identical(result, spot.point()) }
  }

  // Where marks overlap, the later one is on top.
  if spots.last_where(it => is_on_mark(tap, it, zoom)) is some(top) { return top.point() }
  near = spots.filter(it => is_near_and_alike(tap, it, pane))
  near.min_by(it => tap.distance_to(it.point()))?.point() else tap
}

// Whether a tap is on or inside a patch's ring, or on its letter.
fn is_on_mark(tap: Point, spot: Spot, zoom: F64?) -> Bool {
  drawn = zoom else return false
  tap.distance_to(spot.point()) <= ring_radius + ring_width / 2.0
    or tap.distance_to(letter_of(spot, drawn)) <= letter_radius * drawn + stud_outline / 2.0
}

fn is_near_and_alike(tap: Point, spot: Spot, pane: Pane) -> Bool {
  toward_letter = Point(2, -2)
  tap.distance_to(spot.point() + toward_letter) <= 6.5
    and pane.films_at(tap) == pane.films_at(spot.point())
}

pub fn Gesture.moved_to(self, point: Point, pixel: Pixel) -> Gesture {
  claim result.grip == @grip and identical(result.from, @from)
  claim if @is_drag { result.is_drag }

  strayed = (pixel.x - @first_pixel.x).hypot(pixel.y - @first_pixel.y)
  Gesture { ..self, to: point, is_drag: @is_drag or strayed > wobble }
}

pub fn Gesture.film(self) -> FilmId? {
  match @grip {
    :turning(id) | :carrying(id) => id
    :probing => none
  }
}

// The stack as it would be if the pointer were let go now.
pub fn Gesture.applied_to(self, take films: Stack) -> Stack {
  // A drag changes only the film that's held, and unless it's carrying that, only its turn.
  claim result.films.size == old films.films.size and result.sill == old films.sill
  claim every i, was in old films.films { @film() == was.id or result.films[i] == was }
  claim @grip is :carrying(_) or result.has_same_films_as(old films)
  claim result.locked == old films.locked

  // A touch never turns or moves a film.
  claim @is_drag or result == old films

  if @is_drag and @film() is some(id) and films.film(id) is some(held) {
    pin = held.cut.pin()
    if @grip is :carrying(_) {
      films.recut(id, held.cut.pinned_near(pin + @to - @from))
    } else {
      swept = pin.bearing_to(@to) - pin.bearing_to(@from)
      films.turn(id, (swept / radians(1)).round().to_int_clamped())
    }
  }

  films
}
