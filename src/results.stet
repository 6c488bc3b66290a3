// The points that have been measured, and what the operator has decided about each.
import ./settling { Reading }
import ./units { Time }

pub type Status = pending | accepted | rejected

pub data Point { position: Text, reading: Reading, is_baseline: Bool, status: Status = :pending }

pub fn Point.is_accepted_baseline(self) -> Bool {
  claim result == (@is_baseline and @status == :accepted)

  @is_baseline and @status is :accepted
}

pub type Results { pub readonly points: List<Point> = [] }
  // The points are in order of time, and no moment is counted in two of them.
  claim every later in 0..@points.size {
    every earlier in 0..later { @points[earlier].reading.to < @points[later].reading.from }
  }

  claim every method { keeps_measurements(old @points, @points) }

// Whether each point in `before` is still in its place, as it was measured.
pub spec fn keeps_measurements(before: [Point], after: [Point]) -> Bool {
  before.size <= after.size and every i, point in before {
    after[i].reading == point.reading and after[i].position == point.position
  }
}

pub fn Results.new() -> Results { Results {} }

pub fn Results.all_end_before(self, time: Time) -> Bool {
  claim result == every point in @points { point.reading.to < time }

  last = @points.last() else return true
  last.reading.to < time
}

pub fn Results.add(edit self, point: Point) {
  require @all_end_before(point.reading.from)

  claim @points == old @points + [point]

  @points.push(point)
}

pub fn Results.decide(edit self, index: Size, status: Status) {
  require index < @points.size

  claim @points.size == old @points.size
  claim @points[index] == Point { ..(old @points)[index], status }
  claim every i in 0..@points.size { i == index or @points[i] == (old @points)[i] }

  @points[index].status = status
}

pub fn Results.mark_baseline(edit self, index: Size, is_baseline: Bool) {
  require index < @points.size

  claim @points.size == old @points.size
  claim @points[index] == Point { ..(old @points)[index], is_baseline }
  claim every i in 0..@points.size { i == index or @points[i] == (old @points)[i] }

  @points[index].is_baseline = is_baseline
}
