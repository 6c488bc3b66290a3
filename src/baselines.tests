import random
import ./helpers { baseline_at, force_of, point_at, reading_at, results_of }
import ./results { Point, Status }

fn baselines_in(points: [Point], repeat: Repeat = 0) -> Baselines {
  Baselines.of(results_of(points), repeat, :force)
}

fn compared(
  points: [Point],
  reading: Reading,
  better: Better = :more,
  repeat: Repeat = 0,
) -> Comparison {
  baselines_in(points, repeat).compare(force_of(reading), better) else panic("there's a baseline")
}

test "there's no comparison without an accepted baseline" {
  points = [baseline_at(0, 1500, :pending), baseline_at(20, 1500, :rejected), point_at(40, 1500)]
  expect baselines_in(points).compare(force_of(reading_at(60, 1510)), :more) is none
}

test "with baselines on one side, the nearest is used, provisionally" {
  points = [baseline_at(100, 1500), baseline_at(200, 1502)]
  expect compared(points, reading_at(300, 1505, 0.4)) == Comparison {
    reference: 1502,
    drift: 2,
    gain: Gain { amount: 3, uncertainty: 0.5, verdict: :gain, is_provisional: true },
  }

  early = compared(points, reading_at(0, 1505))
  expect early.reference == 1500 and early.gain.is_provisional
}

test "a gain that was only drift vanishes when the next baseline is accepted" {
  reading = reading_at(25, 1501)
  unsure = compared([baseline_at(0, 1500), baseline_at(100, 1504, :pending)], reading)
  expect unsure.gain.verdict == :gain and unsure.gain.is_provisional

  // The baselines' shares, 0.23 and 0.08, come to 0.25, and with the point's 0.3 to 0.3905.
  expect compared([baseline_at(0, 1500), baseline_at(100, 1504)], reading) == Comparison {
    reference: 1501,
    drift: 1,
    gain: Gain { amount: 0, uncertainty: 0.4, verdict: :undecided, is_provisional: false },
  }
}

fn verdict_on(force: Force, better: Better) -> Verdict {
  compared([baseline_at(0, 1500)], reading_at(50, force, 0.4), better).gain.verdict
}

test "a change has to exceed its uncertainty to be decided" {
  expect verdict_on(1500.51, :more) == :gain and verdict_on(1499.49, :more) == :loss
  expect verdict_on(1500.51, :less) == :loss and verdict_on(1499.49, :less) == :gain
  expect verdict_on(each(1499.5, 1500, 1500.49, 1500.5), each(Better.all)) == :undecided
}

test "baselines that don't repeat make a small gain undecided" {
  reading = reading_at(50, 1503)
  steady = [baseline_at(0, 1500), baseline_at(100, 1503), baseline_at(200, 1506)]
  expect baselines_in(steady).repeatability == 0.01
  expect compared(steady, reading).gain.verdict == :gain

  // The middle one is 3 off the line, and 2 * 3 / sqrt(1.5) is 4.899.
  scattered = [baseline_at(0, 1500), baseline_at(100, 1503), baseline_at(200, 1500)]
  expect baselines_in(scattered).repeatability == 4.9
  expect compared(scattered, reading).gain.verdict == :undecided
}

test "repeatability allows for uneven spacing, and takes in every run" {
  // The inner two are 2 and 3 off their neighbors' lines, a quarter and a half of the way along.
  // 2 * sqrt((4 / 1.625 + 9 / 1.5) / 2) is 4.114.
  points = [(0, 1500), (100, 1502), (400, 1500), (700, 1504)].map(
    ((middle, force)) => baseline_at(middle, Force(force))
  )
  expect baselines_in(points).repeatability == 4.12
  expect baselines_in(points[..2]).repeatability is none
}

// Each run claims ± 0.3 N, but is off by a standard deviation of 2 N, on top of a steady drift.
test "scatter from run to run is measured, and is seldom called a gain or a loss" {
  var rng = random.new(1), middle = 0
  points = List.filled_by(1200, i => {
    middle += 11 + rng.below(200)
    force = Newtons.from_float(1500.0 + 0.01 * F64(middle) + 2.0 * rng.normal(), :half_even)
      else panic("it's finite")
    if i % 2 == 0 { baseline_at(middle, force) } else { point_at(middle, force) }
  })

  baselines = baselines_in(points)
  expect baselines.repeatability is some(scatter) and 3.7 <= scatter <= 4.3

  // One in twenty would be 30 of the 600.
  decided = points.count(
    point => not point.is_baseline
      and baselines.compare(force_of(point.reading), :more)?.gain.verdict != :undecided
  )
  expect 15 <= decided <= 45
}

test "a run counts as the least certain of itself, --repeat and how the baselines repeat" {
  // Against one baseline, each uncertainty is multiplied by the root of 2.
  reading = reading_at(300, 1503)
  one = [baseline_at(0, 1500)]
  expect compared(one, reading, repeat: 0.2) == compared(one, reading)
  expect compared(one, reading, repeat: 1).gain.uncertainty == 1.42

  // These repeat within 4.9 N.
  scattered = [baseline_at(0, 1500), baseline_at(100, 1503), baseline_at(200, 1500)]
  expect compared(scattered, reading, repeat: 2) == compared(scattered, reading)
  expect compared(scattered, reading, repeat: 10).gain.uncertainty == 14.15
  expect baselines_in(scattered, 10).repeatability == 4.9
}

// These are README.md's figures. Each run claims ± 0.3 N, but is off by a standard deviation of 1
// N.
test "with few baselines, it takes --repeat to leave a change that does nothing undecided" {
  (count, repeat, percent_decided) = each(
    (2, Repeat(0), 75),
    (3, Repeat(0), 26),
    (5, Repeat(0), 16),
    (10, Repeat(0), 11),
    (2, Repeat(2), 4),
    (3, Repeat(2), 3),
    (5, Repeat(2), 3),
    (10, Repeat(2), 3),
  )
  var rng = random.new(1), decided = 0
  for _ in 0..2000 {
    forces = List.filled_by(count + 1, _ => {
      Newtons.from_float(1500.0 + rng.normal(), :half_even) else panic("it's finite")
    })

    points = List.filled_by(count, i => baseline_at(i * 100, forces[i]))
    found = compared(points, reading_at(50, forces[count]), repeat: repeat)
    if found.gain.verdict is not :undecided { decided += 1 }
  }

  expect decided * 100 / 2000 == percent_decided
}

test "an uncertain baseline makes a gain undecided, as far as it's near the point" {
  unsure = Point { ..baseline_at(0, 1500), reading: reading_at(0, 1500, 4) }
  expect compared([unsure], reading_at(100, 1503, 3)).gain.uncertainty == 5

  points = [unsure, baseline_at(1000, 1500)]
  expect compared(points, reading_at(100, 1503)).gain.verdict == :undecided
  expect compared(points, reading_at(900, 1503)).gain.verdict == :gain
}

test "the largest forces, uncertainties and times can be compared" {
  points = [(-9_999_999_995, 2_000_000), (0, -2_000_000), (9_999_999_995, 2_000_000)].map(
    ((middle, force)) => Point {
      ..baseline_at(0, 0),
      reading: reading_at(middle, Force(force), 10_000_000),
    }
  )
  reading = reading_at(each(-9_999_999_980, 20, 5_000_000_000), 0, 10_000_000)
  found = compared(points, reading, repeat: each(Repeat(0), Repeat(10_000_000)))
  expect found.gain.verdict == :undecided and not found.gain.is_provisional
}

data Planned { pause: u8, force: i16, is_baseline: Bool, status: Status }

test "a reference is the straight line between the nearest accepted baselines" (
  plan: List<Planned>,
) {
  var points = List<Point>(), middle = 0
  for run in plan {
    middle += 11 + Int(run.pause)
    points.push(Point {
      ..baseline_at(middle, Force(run.force), run.status),
      is_baseline: run.is_baseline,
    })
  }

  baselines = baselines_in(points)
  for index, point in points {
    earlier = points[..index].filter(other => other.is_baseline and other.status == :accepted)
    later = points[index + 1..].filter(other => other.is_baseline and other.status == :accepted)
    found = baselines.compare(force_of(point.reading), :more)
    expect (found is none) == (earlier.is_empty() and later.is_empty())
    comparison = found else continue

    a = (earlier.last() else later[0]).reading
    b = (later.first() else earlier[earlier.size - 1]).reading
    slope = if a == b { 0.0 } else { F64(b.force.value - a.force.value) / F64(b.from - a.from) }
    expected = F64(a.force.value) + slope * F64(point.reading.from - a.from)
    expect (F64(comparison.reference) - expected).abs() < 0.0051
    expect comparison.gain.amount == point.reading.force.value - comparison.reference
    expect comparison.gain.is_provisional == (earlier.is_empty() or later.is_empty())
  }
}
