expect through([]) == 1_000_000
expect through([7]) == 500_000
expect through([0, 2]) == 375_000
expect through([11, 1]) == 375_000
expect through([0, 6]) == 0

test "the same three films are black in one order and lit in another" {
  expect through([0, 6, 3]) == 0
  expect through([0, 3, 6]) == 125_000
}

test "more films in smaller steps carry more light round a right angle" {
  expect through([0, 2, 4, 6]) == 210_938
  expect through([0, 1, 2, 3, 4, 5, 6]) / 1000 == 329
}

// Follows the wave itself, whose field each film projects onto its grain. Brightness is the square
// of what's left.
fn by_projecting_the_wave(grains: [Grain]) -> F64 {
  first = grains.first() else return 1.0
  start = (F64(first) * 15.0).to_radians()
  var x = start.cos() * 0.5.sqrt(), y = start.sin() * 0.5.sqrt()
  for grain in grains {
    slant = (F64(grain) * 15.0).to_radians()
    along = x * slant.cos() + y * slant.sin()
    x = along * slant.cos()
    y = along * slant.sin()
  }

  x * x + y * y
}

test "each pair of grains agrees with the physics" {
  grains: List<Grain> = [each(0..12), each(0..12)]
  expect (F64(through(grains)) - by_projecting_the_wave(grains) * 1e6).abs() < 2.0
}

test "any stack agrees with the physics, to two millionths for each film" (grains: List<Grain>) {
  error = F64(through(grains)) - by_projecting_the_wave(grains) * 1e6
  expect error.abs() <= 2.0 * F64(grains.size)
}
