// Malus's law. Daylight has no grain, so the first film that it meets passes half of it. The light
// then has that film's grain, and each later film passes the squared cosine of the angle between
// its own grain and the last one.
import ./angle { Gap, Grain, gap_between, quarter_turn }

// Light is counted in millionths of daylight, so that every browser judges a window alike.
pub const daylight = 1_000_000

pub type Brightness = Int where 0 <= it <= daylight

// The squared cosine of each gap, in millionths.
pub table share_passed(gap: Gap) -> Brightness {
  0    => 1_000_000
  1    => 933_013
  2    => 750_000
  3    => 500_000
  4    => 250_000
  5    => 66_987
  else => 0
}

// The prover can't work out a cosine, so the build does.
const squared_cosines: List<Int> = List.filled_by(7, gap => {
  ((F64(gap) * 15.0).to_radians().cos().powi(2) * 1e6).round().to_int_clamped()
})

pub proof fn each_share_is_a_squared_cosine(gap: Gap) {
  claim share_passed(gap) == squared_cosines[gap]
}

// What a film leaves of the light that comes from the film before it. This rounds up, so that
// rounding never turns a faint spot black.
fn dim(light: Brightness, previous: Grain, grain: Grain) -> Brightness {
  claim result <= light
  claim (result == 0) == (light == 0 or are_crossed(previous, grain))
  claim if previous == grain { result == light }
  claim result == dimmed(light, gap_between(previous, grain))

  (light * share_passed(gap_between(previous, grain))).ceil_div(daylight)
}

// The light that comes through films with these grains, starting with the one nearest the sun.
pub fn through(grains: [Grain]) -> Brightness {
  // Two consecutive crossed films always give black, and nothing else does.
  claim (result == 0) == (any i in 1..grains.size { are_crossed(grains[i - 1], grains[i]) })
  claim if grains.is_empty() { result == daylight } else { result <= daylight / 2 }
  claim result == by_malus(grains)

  if grains.is_empty() { return daylight }
  var left: Brightness = daylight / 2
  for i in 1..grains.size { left = dim(left, grains[i - 1], grains[i]) }

  left
}

// The law as it's stated at the top of this file.
pub spec fn by_malus(grains: [Grain]) -> Int {
  match grains {
    [] => 1_000_000
    [_] => 500_000
    [.., previous, last] => dimmed(by_malus(grains[..grains.size - 1]), gap_between(previous, last))
  }
}

// This gap's share of the light, rounded up to a whole millionth.
pub spec fn dimmed(light: Int, gap: Gap) -> Int {
  (light * share_passed(gap) + 999_999) / 1_000_000
}

pub spec fn are_crossed(a: Grain, b: Grain) -> Bool { (a - b).abs() * 15 == 90 }

pub proof fn light_never_grows_on_its_way(grains: [Grain], count: Int) {
  require 0 <= count < grains.size
  claim through(grains[..count + 1]) <= through(grains[..count])
}

// This is the odd fact that the game is built on.
pub proof fn a_slanted_film_between_crossed_ones_lets_light_through(
  a: Grain,
  extra: Grain,
  b: Grain,
) {
  require are_crossed(a, b) and extra != a and extra != b
  claim through([a, b]) == 0
  claim through([a, extra, b]) > 0
  claim through([extra, a, b]) == 0 and through([a, b, extra]) == 0
}
