// Geometry on the pane. Its middle is the origin, and y points down.

// The distance from the middle of the pane to each of its sides.
pub const half_pane = 100.0

pub data Point { x: F64, y: F64 }
pub Point is vector

pub fn Point.new(x: F64, y: F64) -> Point { Point { x, y } }

// Bearings are in radians, clockwise from straight up.
pub fn Point.toward(bearing: F64, distance: F64) -> Point {
  Point(distance * bearing.sin(), -distance * bearing.cos())
}

pub fn Point.bearing_to(self, other: Point) -> F64 { (other.x - @x).atan2(@y - other.y) }

pub fn Point.distance_to(self, other: Point) -> F64 { (other.x - @x).hypot(other.y - @y) }

pub fn Point.is_on_pane(self) -> Bool { max(@x.abs(), @y.abs()) <= half_pane }

// Points at even steps round a circle.
pub fn ring(center: Point, radius: F64, count: Size) -> List<Point> {
  List.filled_by(count, i => {
    center + Point.toward((360.0 * F64(i) / F64(count)).to_radians(), radius)
  })
}

// A point is inside a closed outline if a ray from it crosses the outline an odd number of times.
pub fn encloses(outline: [Point], point: Point) -> Bool {
  var from = outline.last() else return false
  var is_inside = false
  for to in outline {
    if (from.y > point.y) != (to.y > point.y) {
      crossing_x = from.x + (point.y - from.y) / (to.y - from.y) * (to.x - from.x)
      if point.x < crossing_x { is_inside = not is_inside }
    }

    from = to
  }

  is_inside
}

test "a notch in an outline is outside it" {
  notched = [Point(0, 0), Point(5, 5), Point(10, 0), Point(10, 10), Point(0, 10)]
  expect encloses(notched, Point(1, 5)) and encloses(notched, Point(5, 6))
  expect not encloses(notched, Point(5, 4)) and not encloses(notched, Point(-1, 5))
}
