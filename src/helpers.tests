import math { tau }
import ./baselines { Run }
import ./results { Point, Results, Status }
import ./samples { Sample }
import ./settling { Average, Reading }
import ./setup { Precision, Setup }
import ./units { Force, Seconds, Time, Uncertainty }
import ./watch { Watch }

// Ten seconds, centered on `middle`.
pub fn reading_at(middle: Int, force: Force, uncertainty: Uncertainty = 0.3) -> Reading {
  Reading {
    from: Time(middle - 5),
    to: Time(middle + 5),
    count: 100,
    force: Average { value: force, uncertainty },
  }
}

pub fn force_of(reading: Reading) -> Run {
  Run.of(reading, :force) else panic("the force is always watched")
}

pub fn baseline_at(middle: Int, force: Force, status: Status = :accepted) -> Point {
  Point { position: "baseline", reading: reading_at(middle, force), is_baseline: true, status }
}

pub fn point_at(middle: Int, force: Force, position: Str = "wing") -> Point {
  Point { position, reading: reading_at(middle, force), is_baseline: false }
}

// Gives the point a drag, and makes its force as certain as that.
pub fn with_drag(point: Point, value: Force, uncertainty: Uncertainty = 0.01) -> Point {
  drag = Average { value, uncertainty }
  force = Average { ..point.reading.force, uncertainty }
  Point { ..point, reading: Reading { ..point.reading, force, drag } }
}

pub fn results_of(points: [Point]) -> Results {
  var all = Results.new()
  for point in points { all.add(point) }
  all
}

// A still model at the test speed, from `start` until before `end`, at `rate` samples a second. Its
// force and drag are functions of the seconds since `start`.
pub fn shaped(
  start: Int,
  end: Int,
  position: Str,
  force: fn(F64) -> F64,
  drag: fn(F64) -> F64 = usual_drag,
  rate: Int = 20,
) -> List<Sample> {
  List.filled_by((end - start) * rate, i => Sample {
    time: Seconds(start) + Seconds.units(i * 1_000_000 / rate),
    speed: 50.0,
    force: force(F64(i) / F64(rate)),
    drag: drag(F64(i) / F64(rate)),
    is_moving: false,
    position,
  })
}

pub fn steady(
  start: Int,
  end: Int,
  position: Str = "wing",
  force: F64 = 1500.0,
  drag: F64 = 500.0,
) -> List<Sample> {
  shaped(start, end, position, t => about(force, t), t => about(drag, t))
}

// The force keeps exactly one value, as it does when the balance is stuck.
pub fn frozen(start: Int, end: Int, position: Str = "wing") -> List<Sample> {
  shaped(start, end, position, _ => 1503.0)
}

pub fn moving(start: Int, end: Int, position: Str = "", force: F64 = 0.0) -> List<Sample> {
  steady(start, end, position, force).map(sample => Sample { ..sample, is_moving: true })
}

// The forces as a balance that reads to three places would give them.
pub fn rounded(samples: [Sample]) -> List<Sample> {
  samples.map(sample => Sample { ..sample, force: (sample.force * 1000.0).round() / 1000.0 })
}

// Puts a second of movement before the hold, under the same name.
pub fn after_move(hold: [Sample]) -> List<Sample> {
  hold[..20].map(sample => Sample { ..sample, time: sample.time - 1, is_moving: true }) + hold
}

// Each has a name, a force and a drag, and is steady for 30 s after a second of movement.
pub fn positions(plan: [(Str, F64, F64)]) -> List<Sample> {
  var samples = List<Sample>()
  for i, (name, force, drag) in plan {
    samples += after_move(steady(i * 31 + 1, i * 31 + 31, name, force, drag))
  }

  samples
}

// Puts a baseline before and after these, which are to last from 31 s to 62 s.
pub fn between_baselines(samples: [Sample]) -> List<Sample> {
  after_move(steady(1, 31, "baseline")) + samples + after_move(steady(63, 93, "baseline"))
}

// A flap that adds 6 N of force and 1 N of drag, between two baselines.
pub fn flap_test() -> List<Sample> {
  between_baselines(after_move(steady(32, 62, "flap", 1506.0, 501.0)))
}

// An unchanged car that shakes once a second. From `burst_ms` on, half a second of it is logged at
// 1,000 samples a second.
pub fn flap_with_burst(burst_ms: Int) -> List<Sample> {
  var samples = List<Sample>()
  for ms in 31_000..62_000 {
    if ms % 50 != 0 and not (burst_ms <= ms < burst_ms + 500) { continue }
    samples.push(Sample {
      time: Seconds.units(ms * 1000),
      speed: 50.0,
      force: 1500.0 + 1.2 * (tau * F64(ms - 32_000) / 1000.0).sin(),
      is_moving: ms < 32_000,
      position: "flap",
    })
  }

  between_baselines(rounded(samples))
}

// A baseline, a better wing, a floor that makes no difference and a second baseline, with 0.01 N of
// drift every second. Each hold takes 20 s.
pub fn short_test() -> List<Sample> {
  var samples = List<Sample>()
  for i, (position, force) in [
    ("baseline", 1500.0),
    ("wing", 1510.2),
    ("floor", 1500.4),
    ("baseline", 1500.6),
  ] {
    samples += moving(i * 20, i * 20 + 2) + steady(i * 20 + 2, i * 20 + 20, position, force)
  }

  samples
}

// Alternates 0.1 N below and above `value`, from one twentieth of a second to the next.
pub fn about(value: F64, second: F64) -> F64 {
  if (second * 20.0).round() % 2.0 == 0.0 { value - 0.1 } else { value + 0.1 }
}

pub fn usual_drag(second: F64) -> F64 { about(500.0, second) }

// Falls evenly by 20 N over the first 20 s, and is then about `value`.
pub fn falling_to(value: F64, second: F64) -> F64 {
  if second < 20.0 { value + 20.0 - second } else { about(value, second) }
}

// Is `swing` below and above `value` by turns, for half a second each.
pub fn swinging(value: F64, second: F64, swing: F64 = 1.0) -> F64 {
  if second % 1.0 < 0.5 { value - swing } else { value + swing }
}

// Swings so far that it takes a while to average out.
pub fn buffeted(second: F64) -> F64 { swinging(1500.0, second, swing: 3.0) }

pub const drag_on = Setup { drag: Precision { target: 0.2 } }

pub fn watched(samples: [Sample], setup: Setup = Setup {}) -> Watch {
  var monitor = Watch.new(setup)
  for sample in samples { monitor.follow(sample) }
  monitor
}

pub const log_header = "time_s,speed_mps,force_n,moving,position\n"
pub const drag_header = "time_s,speed_mps,force_n,drag_n,moving,position\n"

// A line for each sample, with the columns that `header` names. Any that a sample lacks is empty.
pub fn log_lines(samples: [Sample], header: Str = log_header) -> Text {
  names = header.trim().split(',').list()
  samples.map(sample => names.map(name => cell_for(sample, name)).join(",") + "\n").join("")
}

fn cell_for(sample: Sample, column: Str) -> Text {
  match column {
    "time_s" => "{sample.time}"
    "speed_mps" => "{sample.speed}"
    "force_n" => "{sample.force}"
    "drag_n" => "{sample.drag}"
    "moving" => if sample.is_moving { "1" } else { "0" }
    "position" => sample.position
    else => ""
  }
}

// The header, and then those lines.
pub fn whole_log(samples: [Sample], header: Str = log_header) -> Text {
  header + log_lines(samples, header)
}

// Empties `moving` and `position`, which are a line's last two cells, wherever both are as on the
// line before. Given `whole_every`, one line in that many is left as it is.
pub fn thinned(log: Str, empty: Str = "", whole_every: Int? = none) -> Text {
  var thin = "", before = ""
  for index, line in log.lines() {
    (numbers, _) = line.cut_last(',').0.cut_last(',')
    state = line[numbers.size..]
    is_kept = state != before or (whole_every is some(step) and index % step == 0)
    thin.add(if is_kept { "{line}\n" } else { "{numbers},{empty},{empty}\n" })
    before = state
  }

  thin
}
