// What the neighbor asks for, and whether a window shows it.
import json { Json }
import ./band { Band }
import ./light { Brightness }
import ./pane { Pane }
import ./plane { Point, ring }
import ./stack { Stack }

pub const patch_radius = 2.6
pub const farthest_spot = 96

pub type SpotOffset = Int where -farthest_spot <= it <= farthest_spot

// A place on the pane with room for a patch.
pub data Spot is Json { x: SpotOffset, y: SpotOffset }

pub fn Spot.new(x: SpotOffset, y: SpotOffset) -> Spot { Spot { x, y } }

pub fn Spot.point(self) -> Point { Point(F64(@x), F64(@y)) }

// The way from a patch's middle to each of the points on its rim.
const rim = ring(Point(0, 0), patch_radius, 24)

// The prover can't work out a sine, so the build checks the rim, by plain arithmetic. Each point is
// a radius from the middle, and 15° clockwise from the one before.
const is_rim_even: Bool = every i, point in rim {
  next = rim[(i + 1) % rim.size]
  (cosine, sine) = (0.9659258263, 0.2588190451)
  turned = Point(point.x * cosine - point.y * sine, point.x * sine + point.y * cosine)
  (point.x.hypot(point.y) - patch_radius).abs() < 1e-9 and turned.distance_to(next) < 1e-9
}

// A patch is measured all round its rim as well as in its middle, so one that's half covered can't
// pass for covered.
fn Spot.measured_points(self) -> List<Point> {
  claim result.size == 25 and identical(result[24], @point())
  claim result[24].x == F64(@x) and result[24].y == F64(@y)
  claim is_rim_even and (every i in 0..24 { identical(result[i], result[24] + rim[i]) })

  var points = rim.map(way => @point() + way)
  points.push(@point())
  points
}

// These two differ when the edge of a film crosses the patch.
pub data Reading { darkest: Brightness, brightest: Brightness }

pub fn measure(pane: Pane, spot: Spot) -> Reading {
  spec points = spot.measured_points()
  claim every point in points {
    result.darkest <= pane.brightness_at(point) <= result.brightest
  }

  claim any point in points { pane.brightness_at(point) == result.darkest }
  claim any point in points { pane.brightness_at(point) == result.brightest }

  found = spot.measured_points().map(point => pane.brightness_at(point))
  Reading { darkest: found.min() else never, brightest: found.max() else never }
}

pub data Patch { spot: Spot, band: Band }

// A patch that asks for the light which this pane has there.
pub fn Patch.matching(pane: Pane, spot: Spot) -> Patch {
  claim result.spot == spot and is_within_band(result, pane)
  claim is_narrow(result, pane)

  reading = measure(pane, spot)
  Patch { spot, band: Band.around(reading.darkest, reading.brightest) }
}

pub type Verdict = right | too_dark | too_bright | split

pub fn Patch.judge(self, pane: Pane) -> Verdict {
  claim (result == :right) == is_within_band(self, pane)
  spec found = measure(pane, @spot)
  claim (result == :split) == (result != :right and found.darkest != found.brightest)
  claim if result == :too_dark { found.brightest < @band.low * 10_000 }
  claim if result == :too_bright { found.darkest > @band.high * 10_000 }

  reading = measure(pane, @spot)
  if @band.has(reading.darkest) and @band.has(reading.brightest) { return :right }
  if reading.darkest != reading.brightest { return :split }
  if @band.is_above(reading.brightest) { :too_dark } else { :too_bright }
}

pub fn count_right(patches: [Patch], pane: Pane) -> Size {
  claim result == patches.count(patch => is_within_band(patch, pane))

  patches.count(patch => patch.judge(pane) == :right)
}

spec fn is_within_band(patch: Patch, pane: Pane) -> Bool {
  every point in patch.spot.measured_points() { patch.band.has(pane.brightness_at(point)) }
}

// Whether the band stops less than two percentage points beyond the light that this pane has.
spec fn is_narrow(patch: Patch, pane: Pane) -> Bool {
  found = measure(pane, patch.spot)
  found.darkest < (patch.band.low + 2) * 10_000 and (patch.band.high - 2) * 10_000 < found.brightest
}

// `answer` is how the neighbor made the sign. Any other stack that meets the bands passes too.
pub type Sign { pub readonly answer: Stack, pub readonly patches: List<Patch> }
  // Every sign can be lit.
  claim every patch in @patches { is_within_band(patch, Pane(@answer)) }
  // That isn't because its bands would pass any light.
  claim every patch in @patches { is_narrow(patch, Pane(@answer)) }

pub fn Sign.new(take answer: Stack, spots: [Spot]) -> Sign {
  claim result.answer == answer and result.patches.map(patch => patch.spot) == spots
  claim result.is_lit_by(answer)
  claim never panics
  claim terminates

  pane = Pane(answer)
  Sign { answer, patches: spots.map(spot => Patch.matching(pane, spot)) }
}

pub fn Sign.is_lit_by(self, stack: Stack) -> Bool {
  claim result == (every patch in @patches { is_within_band(patch, Pane(stack)) })
  claim never panics
  claim terminates

  pane = Pane(stack)
  @patches.all(patch => patch.judge(pane) == :right)
}

// Films have numbers, so patches have letters.
pub fn patch_letter(index: Size) -> Text { "{Char(u8('A' + index))}" }
