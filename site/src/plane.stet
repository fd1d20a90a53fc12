// Geometry on the pane. Its middle is the origin, and y points down.

// The distance from the middle of the pane to each of its sides.
pub const half_pane = 100.0

pub data Point { x: F64, y: F64 }
pub Point is vector

pub fn Point.new(x: F64, y: F64) -> Point { Point { x, y } }

// Bearings are in radians, clockwise from straight up.
pub fn Point.toward(bearing: F64, distance: F64) -> Point {
  Point(distance * bearing.sin(), -distance * bearing.cos())
}

pub fn Point.bearing_to(self, other: Point) -> F64 { (other.x - @x).atan2(@y - other.y) }

pub fn Point.distance_to(self, other: Point) -> F64 { (other.x - @x).hypot(other.y - @y) }

pub fn Point.is_on_pane(self) -> Bool { max(@x.abs(), @y.abs()) <= half_pane }

// Points at even steps round a circle.
pub fn ring(center: Point, radius: F64, count: Size) -> List<Point> {
  List.filled_by(count, i => {
    center + Point.toward((360.0 * F64(i) / F64(count)).to_radians(), radius)
  })
}

// A point is inside a closed outline if a ray from it crosses the outline an odd number of times.
pub fn encloses(outline: [Point], point: Point) -> Bool {
  var from = outline.last() else return false
  var is_inside = false
  for to in outline {
    if (from.y > point.y) != (to.y > point.y) {
      crossing_x = from.x + (point.y - from.y) / (to.y - from.y) * (to.x - from.x)
      if point.x < crossing_x { is_inside = not is_inside }
    }

    from = to
  }

  is_inside
}

// How far apart the points beside an edge are at most, and how far they are from it.
const stride = 0.2
const clearance = 0.005

// Points on both sides of an edge, all along the part of it that's in a circle. However edges cut
// the circle up, each piece lies beside one, so only a speck can miss all their points.
pub fn points_beside(from: Point, to: Point, center: Point, radius: F64) -> List<Point> {
  is_near = min(from.x, to.x) - radius < center.x < max(from.x, to.x) + radius
    and min(from.y, to.y) - radius < center.y < max(from.y, to.y) + radius
  if not is_near { return [] }

  // No film has an edge that comes near this limit, which shows the prover that the list fits.
  length = from.distance_to(to)
  strides = (length / stride).ceil().to_int_clamped(0, 1_000_000)
  points = List.filled_by(2 * strides, i => {
    on_edge = from + (to - from) * ((F64(i / 2) + 0.5) / F64(strides))
    aside = Point(from.y - to.y, to.x - from.x) * (clearance / length)
    if i % 2 == 0 { on_edge + aside } else { on_edge - aside }
  })

  points.filter(point => point.distance_to(center) < radius)
}

test "a notch in an outline is outside it" {
  notched = [Point(0, 0), Point(5, 5), Point(10, 0), Point(10, 10), Point(0, 10)]
  expect encloses(notched, Point(1, 5)) and encloses(notched, Point(5, 6))
  expect not encloses(notched, Point(5, 4)) and not encloses(notched, Point(-1, 5))
}
