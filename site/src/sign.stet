// What the neighbor asks for, and whether a window shows it.
import json { Json }
import ./band { Band }
import ./light { Brightness }
import ./pane { Pane, alike_panes_give_equal_light, look_alike }
import ./plane { Point, points_beside, ring }
import ./stack { Stack, unnumbered }

pub const patch_radius = 2.6
pub const farthest_spot = 96

pub type SpotOffset = Int where -farthest_spot <= it <= farthest_spot

// A place on the pane with room for a patch.
pub data Spot is Json { x: SpotOffset, y: SpotOffset }

pub fn Spot.new(x: SpotOffset, y: SpotOffset) -> Spot { Spot { x, y } }

pub fn Spot.point(self) -> Point { Point(F64(@x), F64(@y)) }

// The way from a patch's middle to each of the points on its rim.
const rim = ring(Point(0, 0), patch_radius, 24)

// The prover can't work out a sine, so the build checks the rim, by plain arithmetic. Each point is
// a radius from the middle, and 15° clockwise from the one before.
const is_rim_even: Bool = every i, point in rim {
  next = rim[(i + 1) % rim.size]
  (cosine, sine) = (0.9659258263, 0.2588190451)
  turned = Point(point.x * cosine - point.y * sine, point.x * sine + point.y * cosine)
  (point.x.hypot(point.y) - patch_radius).abs() < 1e-9 and turned.distance_to(next) < 1e-9
}

// An edge that comes no nearer to a patch's middle than this only grazes its rim.
const inner_radius = patch_radius - 0.1

// A patch is measured all round its rim as well as in its middle, so one that's half covered can't
// pass for covered.
fn Spot.fixed_points(self) -> List<Point> {
  claim result.size == 25 and identical(result[24], @point())
  claim result[24].x == F64(@x) and result[24].y == F64(@y)
  claim is_rim_even and (every i in 0..24 { identical(result[i], result[24] + rim[i]) })

  var points = rim.map(way => @point() + way)
  points.push(@point())
  points
}

// A tip or a crack could slip between those, so it's also measured on both sides of each edge that
// enters it. An edge is named by the corner that it starts from.
fn Spot.points_by_edge(self, outline: [Point], corner: Size) -> List<Point> {
  require corner < outline.size

  points_beside(outline[corner], outline[(corner + 1) % outline.size], @point(), inner_radius)
}

// These two differ when the edge of a film crosses the patch.
pub data Reading { darkest: Brightness, brightest: Brightness }

pub fn measure(pane: Pane, spot: Spot) -> Reading {
  claim is_all_between(result.darkest, result.brightest, pane, spot)
  claim is_found(result.darkest, pane, spot)
  claim is_found(result.brightest, pane, spot)

  found = spot.fixed_points().map(point => pane.brightness_at(point))
  var darkest = found.min() else never
  var brightest = found.max() else never
  for layer in pane.layers {
    for corner in 0..layer.outline.size {
      for point in spot.points_by_edge(layer.outline, corner) {
        brightness = pane.brightness_at(point)
        darkest = min(darkest, brightness)
        brightest = max(brightest, brightness)
      }
    }
  }

  Reading { darkest, brightest }
}

// Whether the light is in this range at every point that's measured.
spec fn is_all_between(low: Int, high: Int, pane: Pane, spot: Spot) -> Bool {
  (every point in spot.fixed_points() { low <= pane.brightness_at(point) <= high })
    and (every layer in pane.layers {
      every corner in 0..layer.outline.size {
        every point in spot.points_by_edge(layer.outline, corner) {
          low <= pane.brightness_at(point) <= high
        }
      }
    })
}

// Whether some point that's measured has this light.
spec fn is_found(brightness: Int, pane: Pane, spot: Spot) -> Bool {
  (any point in spot.fixed_points() { pane.brightness_at(point) == brightness })
    or (any layer in pane.layers {
      any corner in 0..layer.outline.size {
        any point in spot.points_by_edge(layer.outline, corner) {
          pane.brightness_at(point) == brightness
        }
      }
    })
}

// An edge with equal light on both sides doesn't count.
pub fn Spot.is_on_edge(self, pane: Pane) -> Bool {
  spec middle = pane.brightness_at(@point())
  claim result == not is_all_between(middle, middle, pane, self)

  reading = measure(pane, self)
  reading.darkest != reading.brightest
}

pub data Patch { spot: Spot, band: Band }

// A patch that asks for the light which this pane has there.
pub fn Patch.matching(pane: Pane, spot: Spot) -> Patch {
  claim result.spot == spot and is_within_band(result, pane)
  claim is_narrow(result, pane)

  reading = measure(pane, spot)
  Patch { spot, band: Band.around(reading.darkest, reading.brightest) }
}

pub type Verdict = right | too_dark | too_bright | split

pub fn Patch.judge(self, pane: Pane) -> Verdict {
  claim (result == :right) == is_within_band(self, pane)
  spec found = measure(pane, @spot)
  claim (result == :split) == (result != :right and found.darkest != found.brightest)
  claim if result == :too_dark { found.brightest < @band.low * 10_000 }
  claim if result == :too_bright { found.darkest > @band.high * 10_000 }

  reading = measure(pane, @spot)
  if @band.has(reading.darkest) and @band.has(reading.brightest) { return :right }
  if reading.darkest != reading.brightest { return :split }
  if @band.is_above(reading.brightest) { :too_dark } else { :too_bright }
}

pub fn count_right(patches: [Patch], pane: Pane) -> Size {
  claim result == patches.count(patch => is_within_band(patch, pane))

  var right: Size = 0
  for i, patch in patches {
    invariant right == patches[..i].count(it => is_within_band(it, pane))

    if patch.judge(pane) == :right { right += 1 }
  }

  right
}

spec fn is_within_band(patch: Patch, pane: Pane) -> Bool {
  is_all_between(patch.band.low * 10_000, patch.band.high * 10_000, pane, patch.spot)
}

// Whether the band stops less than two percentage points beyond the light that this pane has.
spec fn is_narrow(patch: Patch, pane: Pane) -> Bool {
  found = measure(pane, patch.spot)
  found.darkest < (patch.band.low + 2) * 10_000 and (patch.band.high - 2) * 10_000 < found.brightest
}

// `answer` is how the neighbor made the sign, with any spares on its sill. Any other stack that
// meets the bands passes too.
pub type Sign { pub readonly answer: Stack, pub readonly patches: List<Patch> }
  // Every sign can be lit.
  claim every patch in @patches { is_within_band(patch, Pane(@answer)) }
  // That isn't because its bands would pass any light.
  claim every patch in @patches { is_narrow(patch, Pane(@answer)) }

pub fn Sign.new(take answer: Stack, spots: [Spot]) -> Sign {
  claim result.answer == answer and result.patches.map(patch => patch.spot) == spots
  claim result.is_lit_by(answer)
  claim never panics
  claim terminates

  pane = Pane(answer)
  Sign { answer, patches: spots.map(spot => Patch.matching(pane, spot)) }
}

pub fn Sign.is_lit_by(self, stack: Stack) -> Bool {
  claim result == (every patch in @patches { is_within_band(patch, Pane(stack)) })
  claim never panics
  claim terminates

  pane = Pane(stack)
  @patches.all(patch => patch.judge(pane) == :right)
}

// Only the hanging films reach the pane, from which all light, side views and verdicts are read.
pub proof fn the_sill_changes_no_light(target: Sign, one: Stack, other: Stack) {
  require one.films == other.films
  claim identical(Pane(one), Pane(other))
  claim target.is_lit_by(one) == target.is_lit_by(other)
}

// So a sign whose films are numbered afresh asks for just the same.
pub proof fn numbers_change_no_light(one: Stack, other: Stack, spots: [Spot]) {
  require one.films.map(unnumbered) == other.films.map(unnumbered)
  claim Sign(one, spots).patches == Sign(other, spots).patches
  claim every spot in spots { measure(Pane(one), spot) == measure(Pane(other), spot) }

  prove every spot in spots { measure(Pane(one), spot) == measure(Pane(other), spot) } by {
    numbers_change_no_reading(Pane(one), Pane(other), spot)
  }
}

proof fn numbers_change_no_reading(one: Pane, other: Pane, spot: Spot) {
  require look_alike(one.layers, other.layers)
  claim measure(one, spot) == measure(other, spot)

  prove every point: Point { one.brightness_at(point) == other.brightness_at(point) } by {
    alike_panes_give_equal_light(one, other, point)
  }
}

// Films have numbers, so patches have letters.
pub fn patch_letter(index: Size) -> Text { "{Char(u8('A' + index))}" }
