// Angles are counted in steps of fifteen degrees, clockwise from straight up. No other angle can be
// written down, so no film can rest between two steps.

pub const degrees_per_step = 15
pub const full_turn = 24
pub const half_turn = 12
pub const quarter_turn = 6

// The way that a film's outline points.
pub type Turn = Int where 0 <= it < full_turn

// The way that a film's grain runs. A grain is a line, so it repeats after half a turn.
pub type Grain = Int where 0 <= it < half_turn

// The angle between two grains, from parallel to crossed.
pub type Gap = Int where 0 <= it <= quarter_turn

pub fn degrees(steps: Int) -> Int { steps * degrees_per_step }

pub fn radians(steps: F64) -> F64 { (steps * F64(degrees_per_step)).to_radians() }

pub fn gap_between(a: Grain, b: Grain) -> Gap {
  claim (a + result) % half_turn == b or (b + result) % half_turn == a

  apart = (a - b).abs()
  min(apart, half_turn - apart)
}

// The fewest steps that lead from one turn to another. They're negative if they go
// counterclockwise.
pub fn shortest_way(from: Turn, to: Turn) -> Int {
  claim (from + result).floor_mod(full_turn) == to
  claim -half_turn < result <= half_turn

  clockwise = (to - from).floor_mod(full_turn)
  if clockwise <= half_turn { clockwise } else { clockwise - full_turn }
}

expect gap_between(1, 11) == 2 and gap_between(9, 3) == 6
expect shortest_way(1, 22) == -3 and shortest_way(22, 1) == 3
