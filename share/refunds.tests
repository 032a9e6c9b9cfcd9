// Each pair is a number of minutes and a percentage.
pub fn scale_of(steps: [(Threshold, Percent)]) -> Scale { Scale { bands: bands_of(steps) } }

fn bands_of(steps: [(Threshold, Percent)]) -> List<Band> {
  List.filled_by(steps.size, row => Band { row, from_minutes: steps[row].0, percent: steps[row].1 })
}

pub fn usual_scale() -> Scale { scale_of([(30, 25), (60, 50), (120, 100)]) }

test "a band starts on its own minute, in whatever order the bands were entered" {
  scale = each(usual_scale(), scale_of([(120, 100), (30, 25), (60, 50)]))
  percents = [-10, 0, 29, 30, 59, 60, 119, 120, 5_000].map(delay => Int(scale.percent_for(delay)))
  expect percents == [0, 0, 0, 25, 25, 50, 50, 100, 100]
}

test "a scale with no bands refunds nothing" { expect scale_of([]).percent_for(600) == 0 }

test "bands may not tie, or pay less for longer" {
  expect is_rising(bands_of([(60, 50), (30, 25)]))
  expect not is_rising(bands_of([(30, 25), each((30, 50), (30, 25), (60, 25), (60, 10))]))
}

test "a part of a shilling goes to the passenger" {
  expect refund(1_500, 25) == 375 and refund(1_001, 25) == 251 and refund(1, 1) == 1
  expect refund(1_500, 0) == 0 and refund(1_500, 100) == 1_500
}
