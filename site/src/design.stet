import json { Json }
import ./plane { Point }
import ./sign { Spot, farthest_spot }
import ./stack { Stack }

// A morning can have more.
pub const max_draft_spots = 8

// Patches that are nearer than this would hide each other's letters.
pub const spot_spacing = 10.0

// The films in a window, and the spots that are marked on it.
pub data Design is Json { stack: Stack, spots: List<Spot> = [] }

// A design as the workshop keeps it and a link carries it.
pub type Draft = Design where it.is_draft()

pub fn Design.is_draft(self) -> Bool {
  // Bench's claims ask this too, so a slip here mustn't change what they say.
  claim result == (@stack.locked.size == 0 and @spots.size <= 8)

  @stack.locked.is_empty() and @spots.size <= max_draft_spots
}

pub fn nearest_spot(point: Point) -> Spot {
  Spot(
    point.x.round().to_int_clamped(-farthest_spot, farthest_spot),
    point.y.round().to_int_clamped(-farthest_spot, farthest_spot),
  )
}

pub fn Design.can_mark(self, spot: Spot) -> Bool {
  @spots.size < max_draft_spots
    and @spots.all(it => it.point().distance_to(spot.point()) >= spot_spacing)
}

pub fn Design.mark(edit self, spot: Spot) {
  if @can_mark(spot) { @spots.push(spot) }
}
