import ./angle { Grain }

expect Band.around(125_000, 125_000).text() == "11–14%"
expect Band.around(0, 0).text() == "0–1%"
expect Band.around(1_000_000, 1_000_000).text() == "99–100%"

expect percent_text(500_000) == "50%" and percent_text(93_750) == "9.4%"
expect percent_text(0) == "0%" and percent_text(1) == "0.1%"
expect percent_text(149_700) == "14.9%" and percent_text(150_200) == "15.1%"

// Tries every way to add up to `more` films to these ones, whose true brightness is `percent`.
fn check_whole_percents(grains: List<Grain>, percent: F64, more: Int) {
  worked_out = light.through(grains)
  expect F64(worked_out / one_percent) == (percent + 1e-9).floor()
  expect F64(worked_out.ceil_div(one_percent)) == (percent - 1e-9).ceil()
  if more == 0 { return }
  for gap in 0..=6 {
    var longer = grains
    longer.push((grains[grains.size - 1] + gap) % 12)
    check_whole_percents(longer, percent * (F64(gap) * 15.0).to_radians().cos().powi(2), more - 1)
  }
}

test "with up to seven films, rounding never carries the light across the edge of a band" {
  check_whole_percents([0], 50, 6)
}
