import ./results { Point, Results, Status }
import ./settling { Reading }
import ./units { Force, Time, Uncertainty }

// Ten seconds, centered on `middle`.
pub fn reading_at(middle: Int, force: Force, uncertainty: Uncertainty = 0.3) -> Reading {
  Reading { from: Time(middle - 5), to: Time(middle + 5), count: 100, force, uncertainty }
}

pub fn baseline_at(middle: Int, force: Force, status: Status = :accepted) -> Point {
  Point { position: "baseline", reading: reading_at(middle, force), is_baseline: true, status }
}

pub fn point_at(middle: Int, force: Force, position: Str = "wing") -> Point {
  Point { position, reading: reading_at(middle, force), is_baseline: false }
}

pub fn results_of(points: [Point]) -> Results {
  var all = Results.new()
  for point in points { all.add(point) }
  all
}
