import ./helpers { moving, shaped }

fn dots_for(samples: [Sample]) -> Deque<Dot> {
  var recent = History.new()
  for sample in samples { recent.add(sample, Setup {}) }
  recent.dots
}

test "still samples are averaged, and kept apart from moving ones" {
  dots = dots_for(shaped(0, 1, "wing", t => t * 10.0, rate: 10) + moving(1, 2))
  expect dots.map(dot => dot.force) == [1.0, 4.0, 7.0, 9.0, -0.1, 0.1, -0.1, 0.1]
  expect dots.count(dot => dot.is_moving and dot.count == 1) == 4
}

test "only the latest dots are kept" {
  dots = dots_for(shaped(0, 600, "wing", _ => 0.0))
  expect dots.size == max_dots and dots[0].time == 350
}
