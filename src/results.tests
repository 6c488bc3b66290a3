import ./helpers { baseline_at, point_at, results_of }

test "a new point has to begin after the last one ended" {
  all = results_of([point_at(10, 1500)])
  expect all.all_end_before(15.000001) and not all.all_end_before(15)
  expect Results.new().all_end_before(-100)
}

test "a point counts as a baseline only while it's both marked and accepted" {
  var all = results_of([baseline_at(10, 1500, :pending), point_at(30, 1500)])
  all.decide(1, :accepted)
  expect not all.points.any(point => point.is_accepted_baseline())
  all.mark_baseline(1, true)
  expect all.points.map(point => point.is_accepted_baseline()) == [false, true]
}
