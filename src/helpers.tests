import ./results { Point, Results, Status }
import ./samples { Sample }
import ./settling { Average, Reading }
import ./setup { DragSetup, Setup }
import ./units { Force, Seconds, Time, Uncertainty }
import ./watch { Watch }

// Ten seconds, centered on `middle`.
pub fn reading_at(middle: Int, force: Force, uncertainty: Uncertainty = 0.3) -> Reading {
  Reading { from: Time(middle - 5), to: Time(middle + 5), count: 100, force, uncertainty }
}

pub fn baseline_at(middle: Int, force: Force, status: Status = :accepted) -> Point {
  Point { position: "baseline", reading: reading_at(middle, force), is_baseline: true, status }
}

pub fn point_at(middle: Int, force: Force, position: Str = "wing") -> Point {
  Point { position, reading: reading_at(middle, force), is_baseline: false }
}

// Gives the point a drag, and makes its force as certain as that.
pub fn with_drag(point: Point, value: Force, uncertainty: Uncertainty = 0.01) -> Point {
  drag = Average { value, uncertainty }
  Point { ..point, reading: Reading { ..point.reading, uncertainty, drag } }
}

pub fn results_of(points: [Point]) -> Results {
  var all = Results.new()
  for point in points { all.add(point) }
  all
}

// Samples of a still model at the test speed, ten to a second, from `start` until before `end`.
pub fn still(start: Int, end: Int, position: Str, force: fn(F64) -> F64) -> List<Sample> {
  List.filled_by((end - start) * 10, i => Sample {
    time: Seconds(start) + Seconds.units(i * 100_000),
    speed: 50.0,
    force: force(F64(i) / 10.0),
    is_moving: false,
    position,
  })
}

// The force ripples about `force`, as a working balance's does, but each block averages just that.
pub fn steady(start: Int, end: Int, position: Str = "wing", force: F64 = 1500.0) -> List<Sample> {
  var samples = still(start, end, position, _ => force)
  for i in 0..samples.size { samples[i].force += ripple(i) }
  samples
}

// Any five in a row add up to zero.
pub fn ripple(index: Int) -> F64 { [0.0, 0.125, -0.125, 0.25, -0.25][index % 5] }

pub fn moving(start: Int, end: Int) -> List<Sample> {
  still(start, end, "", _ => 0.0).map(sample => Sample { ..sample, is_moving: true })
}

// Rises and falls by 3 N from one block to the next, which takes a while to average out.
pub fn buffeted(second: F64) -> F64 {
  if second % 1.0 < 0.45 { 1503.0 } else { 1497.0 }
}

pub fn watched(samples: [Sample], setup: Setup = Setup {}) -> Watch {
  var monitor = Watch.new(setup)
  for sample in samples { monitor.follow(sample) }
  monitor
}

pub const log_header = "time_s,speed_mps,force_n,moving,position\n"

pub fn log_lines(samples: [Sample]) -> Text {
  samples.map(s => "{s.time},{s.speed},{s.force},{s.is_moving},{s.position}\n").join("")
}

// A baseline, a better wing, a floor that makes no difference and a second baseline, with 0.01 N of
// drift every second. Each hold takes 20 s.
pub fn short_test() -> List<Sample> {
  var samples = List<Sample>()
  for i, (position, force) in [
    ("baseline", 1500.0),
    ("wing", 1510.2),
    ("floor", 1500.4),
    ("baseline", 1500.6),
  ] {
    samples += moving(i * 20, i * 20 + 2) + steady(i * 20 + 2, i * 20 + 20, position, force)
  }

  samples
}

// Twenty samples a second, which alternate `swing` below and above `force`.
pub fn stay(start: Int, end: Int, position: Str, force: F64, swing: F64 = 0.1) -> List<Sample> {
  List.filled_by((end - start) * 20, i => Sample {
    time: Seconds(start) + Seconds.units(i * 50_000),
    speed: 50.0,
    force: if i % 2 == 0 { force - swing } else { force + swing },
    is_moving: false,
    position,
  })
}

// The same, but the model is moving for the first second.
pub fn visit(start: Int, end: Int, position: Str, force: F64, swing: F64 = 0.1) -> List<Sample> {
  stay(start, end, position, force, swing)
    .map(sample => Sample { ..sample, is_moving: sample.time < Seconds(start + 1) })
}

pub const drag_on = Setup { drag: DragSetup { target: 0.2 } }

// A second of movement, and then a hold of `length` seconds, at twenty samples a second. The force
// and the drag are functions of the sample's number in the hold.
pub fn drag_visit(
  start: Int,
  length: Int,
  position: Str,
  force: fn(Int) -> F64,
  drag: fn(Int) -> F64,
) -> List<Sample> {
  List.filled_by((length + 1) * 20, i => Sample {
    time: Seconds(start) + Seconds.units(i * 50_000),
    speed: 50.0,
    force: force(max(i - 20, 0)),
    drag: drag(max(i - 20, 0)),
    is_moving: i < 20,
    position,
  })
}

// Alternates 0.1 N either side of `value`.
pub fn about(value: F64, index: Int) -> F64 {
  if index % 2 == 0 { value - 0.1 } else { value + 0.1 }
}

// Falls evenly by 20 N over the first 20 s, and is then about `value`.
pub fn falling_to(value: F64, index: Int) -> F64 {
  if index < 400 { value + F64(400 - index) / 20.0 } else { about(value, index) }
}

// Is 1 N below and above `value` by turns, for half a second each.
pub fn swinging(value: F64, index: Int) -> F64 {
  if index % 20 < 10 { value - 1.0 } else { value + 1.0 }
}

// A hold that's steady for 30 s.
pub fn steady_visit(start: Int, position: Str, force: F64, drag: F64) -> List<Sample> {
  drag_visit(start, 30, position, i => about(force, i), i => about(drag, i))
}

pub const drag_header = "time_s,speed_mps,force_n,drag_n,moving,position\n"

pub fn drag_lines(samples: [Sample]) -> Text {
  samples.map(s => "{s.time},{s.speed},{s.force},{s.drag},{s.is_moving},{s.position}\n").join("")
}

// A flap that adds 6 N of force and 1 N of drag, between two baselines.
pub fn flap_test() -> List<Sample> {
  steady_visit(0, "baseline", 1500.0, 500.0)
    + steady_visit(31, "flap", 1506.0, 501.0)
    + steady_visit(62, "baseline", 1500.0, 500.0)
}

// Empties `moving` and `position`, which are a line's last two cells, wherever both are as on the
// line before. Given `whole_every`, one line in that many is left as it is.
pub fn thinned(log: Str, empty: Str = "", whole_every: Int? = none) -> Text {
  var thin = "", before = ""
  for index, line in log.lines() {
    (numbers, _) = line.cut_last(',').0.cut_last(',')
    state = line[numbers.size..]
    is_kept = state != before or (whole_every is some(step) and index % step == 0)
    thin.add(if is_kept { "{line}\n" } else { "{numbers},{empty},{empty}\n" })
    before = state
  }

  thin
}
