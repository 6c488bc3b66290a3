import random
import ./helpers {
  about, after_move, buffeted, drag_on, falling_to, frozen, moving, shaped, steady, swinging,
  watched,
}
import ./settling { Average }
import ./setup { BlockLength, Precision, Wait }
import ./units { Seconds, Time }

test "a point is taken once, as soon as the target is met" {
  expect watched(steady(0, 11)[..210]).phase is :holding(_)
  expect watched(steady(0, 11)[..211]).phase is :measured

  monitor = watched(steady(0, 60))
  reading = Reading {
    from: 0.5,
    to: 10.45,
    count: 200,
    force: Average { value: 1500, uncertainty: 0.01 },
  }

  expect monitor.phase is :measured
  expect monitor.results.points == [Point { position: "wing", reading, is_baseline: false }]
}

test "each position gives a point, and one named baseline is marked" {
  samples = steady(0, 12, "Baseline") + moving(12, 14) + steady(14, 26, "wing", 1510.0)
  points = watched(samples).results.points
  expect points.map(point => point.is_baseline) == [true, false]

  // The first sample under a new name counts as part of the move.
  expect points[1].reading.force.value == 1510 and points[1].reading.from == 14.55
}

test "a hold that's ended early gives a less certain point, if it had settled" {
  monitor = watched(shaped(0, 15, "wing", buffeted) + moving(15, 16))
  expect monitor.results.points.size == 1
    and monitor.results.points[0].reading.force.uncertainty > 1
  expect monitor.phase is :waiting(:moving) and monitor.missed.count == 0

  early = watched(steady(0, 8) + moving(8, 9))
  expect early.results.points.is_empty()
  expect early.missed == Missed { count: 1, last_position: "wing" }
}

test "anything that could hide a move ends the hold, and the signal to move on" {
  end = each(5, 12)
  next = steady(end, end + 1)[0]
  (sample, reason) = each(
    (Sample { ..next, is_moving: true }, Obstacle.moving),
    (Sample { ..next, position: "floor" }, Obstacle.moving),
    (Sample { ..next, speed: 47.4 }, Obstacle.off_speed),
    (Sample { ..next, speed: 52.6 }, Obstacle.off_speed),
    (Sample { ..next, speed: 0.0 }, Obstacle.off_speed),
    (Sample { ..next, time: next.time + 0.46 }, Obstacle.gap),
    (Sample { ..next, time: next.time - 0.06 }, Obstacle.clock_went_back),
  )
  expect watched(steady(0, end) + [sample]).phase is :waiting(found) and found == reason

  var damaged = watched(steady(0, end))
  damaged.follow_damaged_line(:unreadable)
  expect damaged.phase is :waiting(:damaged_line) and damaged.damaged_lines == 1
}

test "air that's just 5% off, or a gap of just a block, ends nothing" {
  end = each(5, 12)
  next = steady(end, end + 1)[0]
  sample = each(
    Sample { ..next, speed: 47.5 },
    Sample { ..next, speed: 52.5 },
    Sample { ..next, time: next.time + 0.45 },
    Sample { ..next, time: next.time - 0.05 },
  )
  expect watched(steady(0, end) + [sample]).phase is not :waiting(_)
}

test "one wild time doesn't stop later points" {
  samples = steady(0, 3) + steady(9_000_000, 9_000_001)[..2] + steady(3, 15)
  expect watched(samples).results.points.size == 1
}

test "a wild time in the past, or a small step back, isn't taken for a restart" {
  wild = steady(0, 1)[0]
  glitch = each([wild], [wild, wild, wild], steady(101, 112))
  monitor = watched(steady(100, 112) + glitch + moving(112, 114) + steady(114, 126))
  expect monitor.results.points.size == 2 and not monitor.has_clock_restarted
}

test "time that a point already covers isn't measured again" {
  monitor = watched(steady(100, 112) + steady(0, 50))
  expect monitor.results.points.size == 1 and monitor.phase is :waiting(:clock_went_back)
}

test "a position can be measured again" {
  var monitor = watched(steady(0, 12))
  monitor.measure_again()
  for sample in steady(12, 24) { monitor.follow(sample) }
  expect monitor.results.points.map(point => point.reading.from) == [0.5, 12.5]
}

test "a hold that's begun by m has the whole wait" {
  var monitor = watched(steady(0, each(3, 20)), Setup { settle: 5 })
  monitor.measure_again()
  start = (monitor.latest else panic("there were samples")).time.to_int(:ceiling)
  for sample in steady(start, start + 16) { monitor.follow(sample) }
  expect monitor.results.points.last()?.reading.from == Time(start) + 5.5
}

test "a hold that ends during the wait ended unsettled, if it lasted a block" {
  (count, missed) = each((10, 0), (11, 1), (599, 1))
  monitor = watched(steady(0, 30)[..count] + moving(30, 31), Setup { settle: 30 })
  expect monitor.results.points.is_empty() and monitor.missed.count == missed
}

type Hundredths = Int where 0 <= it <= 3000

test "a wait gives the point of a hold that began after it" (wait: Hundredths, seed: u8) {
  var rng = random.new(seed)
  settle = Seconds.units(wait * 10_000)
  noise = each(0.5, 8.0)  // With the larger, the point is cut short.
  hold = shaped(0, 60, "wing", t => 20.0 * (-t / 4.0).exp() + noise * rng.normal(), rate: 10)
  late = hold.filter(sample => sample.time >= settle)
  expect watched(hold + moving(60, 61), Setup { settle }).results.points
    == watched(late + moving(60, 61)).results.points
}

test "a hold is dropped once its force has kept one value for ten blocks' time" {
  (block, count) = each((BlockLength(0.5), 100), (BlockLength(0.1), 20), (BlockLength(2), 400))
  setup = Setup { block, settle: each(Wait(0), Wait(60)) }
  var monitor = watched(steady(0, 1) + frozen(1, 30)[..count], setup)
  expect monitor.phase is :holding(_) and monitor.stuck_holds == 0

  monitor.follow(frozen(1, 30)[count])
  expect monitor.phase is :waiting(:stuck) and monitor.stuck_holds == 1
}

test "a stuck hold gives no point, even if it had settled" {
  settled = shaped(0, 15, "wing", buffeted)
  expect watched(settled + moving(15, 16)).results.points.size == 1

  monitor = watched(settled + frozen(15, 21) + moving(21, 22))
  expect monitor.results.points.is_empty() and monitor.stuck_holds == 1
  expect monitor.missed.count == 0
}

test "only a new value ends the wait for a stuck force, and not a move, a damaged line or m" {
  var monitor = watched(frozen(0, 6))
  monitor.follow(Sample { ..frozen(6, 7)[0], is_moving: true })
  monitor.follow_damaged_line(:unreadable)
  monitor.measure_again()
  for sample in frozen(7, 30) {
    monitor.follow(sample)
    expect monitor.phase is :waiting(:stuck)
  }

  for sample in steady(30, 42) { monitor.follow(sample) }
  expect monitor.results.points.map(point => point.reading.from) == [30.5]
  expect monitor.stuck_holds == 1
}

test "a freeze after the point was taken leaves the point and its signal" {
  monitor = watched(steady(0, 11) + frozen(11, 40))
  expect monitor.phase is :measured and monitor.stuck_holds == 0
  expect monitor.results.points == watched(steady(0, 11)).results.points
}

test "time outside the hold doesn't count toward a freeze" {
  before = frozen(0, 20).map(sample => Sample { ..sample, is_moving: sample.time >= 4 })
  expect watched(before + frozen(20, 24)).phase is :holding(_)
}

test "a hold is dropped once its drag has kept one value for ten blocks' time, if drag is on" {
  wander = each(0.0, 0.02)
  hold = after_move(shaped(1, 31, "wing", t => about(1500.0, t), _ => 501.0))
    .map(sample => Sample { ..sample, speed: 50.0 + wander * (F64(sample.time) * 5.0).sin() })
  expect watched(hold[..120], drag_on).phase is :holding(_)
  expect watched(hold[..121], drag_on).stuck == Stuck { drag: 501.0 }

  monitor = watched(hold + moving(31, 32), drag_on)
  expect monitor.results.points.is_empty() and monitor.stuck_holds == 1
  expect monitor.missed.count == 0
  expect watched(hold + moving(31, 32)).results.points.size == 1
}

test "if the force and the drag stick at once, that's one stuck hold, and each has to change" {
  (force_thaws, drag_thaws) = each((10.0, 20.0), (20.0, 10.0))
  hold = after_move(
    shaped(
      1,
      41,
      "wing",
      t => if t < force_thaws { 1500.0 } else { about(1500.0, t) },
      t => if t < drag_thaws { 500.0 } else { about(500.0, t) },
    )
  )
  expect watched(hold[..220], drag_on).stuck == Stuck { force: 1500.0, drag: 500.0 }

  var monitor = watched(hold[..300], drag_on)
  monitor.follow(Sample { ..hold[300], is_moving: true })
  monitor.follow_damaged_line(:unreadable)
  monitor.measure_again()
  for sample in hold[301..420] {
    monitor.follow(sample)
    expect monitor.phase is :waiting(:stuck)
    expect monitor.stuck
      == if force_thaws == 10.0 { Stuck { drag: 500.0 } } else { Stuck { force: 1500.0 } }
  }

  for sample in hold[420..] { monitor.follow(sample) }
  expect monitor.results.points is [point] and point.reading.from == 21.5
  expect monitor.stuck_holds == 1
}

type Stretch = quiet(u8) | noisy(u8) | move(u8) | slow_air(u8) | silence(u8) | same_time

fn samples_of(stretches: [Stretch]) -> List<Sample> {
  var samples = List<Sample>(), time = Seconds(0), rng = random.new(1)
  for index, stretch in stretches.first_items(12) {
    base = Sample { time: 0, speed: 50.0, force: F64(index), is_moving: false, position: "a" }
    (count, noise, template) = match stretch {
      :quiet(n) => (Int(n) + 60, 0.1, base)
      :noisy(n) => (Int(n) + 100, 5.0, base)
      :move(n) => (Int(n) % 4 + 1, 0.0, Sample { ..base, is_moving: true })
      :slow_air(n) => (Int(n), 0.0, Sample { ..base, speed: 20.0 })
      :silence(n) => {
        time += Seconds.units(Int(n) * 10_000)
        continue
      }
      :same_time => {
        samples.push(Sample { ..base, time, is_moving: true })
        continue
      }
    }

    for _ in 0..count {
      samples.push(Sample { ..template, time, force: template.force + noise * rng.normal() })
      time += 0.1
    }
  }

  samples
}

// The mean of each half second's mean. Each of those begins with a sample.
fn plain_average(samples: [Sample], quantity: Quantity) -> F64 {
  var means = List<F64>(), first = 0
  while first < samples.size {
    block = samples[first..].filter(sample => sample.time < samples[first].time + 0.5)
    means.push(block.sum(sample => sample.value_of(quantity)) / F64(block.size))
    first += block.size
  }

  means.sum() / F64(means.size)
}

fn expect_plain_averages(stretches: [Stretch]) {
  samples = samples_of([Stretch.quiet(60)] + stretches)
  points = watched(samples).results.points
  expect not points.is_empty()
  for point in points {
    inside = samples.filter(sample => point.reading.from <= sample.time <= point.reading.to)
    expect inside.all(sample => not sample.is_moving and sample.speed == 50.0)
    expect inside.size == point.reading.count
    expect (plain_average(inside, :force) - F64(point.reading.force.value)).abs() < 0.0051
  }
}

test "a point is the plain average of its time, in which nothing moved" (stretches: List<Stretch>) {
  expect_plain_averages(stretches)
}

test "a block that a short silence has thinned counts as much as any" {
  expect_plain_averages([:same_time, :noisy(1), :silence(10), :noisy(0), :same_time])
}

test "a point waits for whichever is slower to settle, and a move before then leaves none" {
  hold = if each(true, false) {
    after_move(shaped(1, 81, "wing", t => about(1500.0, t), t => falling_to(500.0, t)))
  } else {
    after_move(shaped(1, 81, "wing", t => falling_to(1500.0, t)))
  }

  expect watched(hold, drag_on).results.points is [point]
    and point.reading.force.value == 1500
    and point.reading.drag?.value == 500
    and point.reading.from >= 21

  early = watched(hold[..320] + moving(16, 17), drag_on)
  expect early.results.points.is_empty() and early.missed.count == 1
}

test "a point waits for both targets, and is cut short if either is unmet" {
  hold = if each(true, false) {
    after_move(shaped(1, 16, "wing", t => about(1500.0, t), t => swinging(500.0, t)))
  } else {
    after_move(shaped(1, 16, "wing", t => swinging(1500.0, t)))
  }

  strict = Setup { force: Precision { target: 0.2 }, drag: Precision { target: 0.2 } }
  expect watched(hold, strict).phase is :holding(_)
  expect watched(hold + moving(16, 17), strict).results.points is [point]
    and not point.reading.meets_targets(strict)

  // An uncertainty that just equals its target meets it.
  lenient = Setup { force: Precision { target: 0.49 }, drag: Precision { target: 0.49 } }
  expect watched(hold, lenient).results.points is [taken] and taken.reading.count == 200
}

test "drag is scaled to the test speed, and left out during the wait" {
  hold =
    after_move(steady(1, 31, "wing", 1560.6, 520.2)).map(sample => Sample { ..sample, speed: 51.0 })
  settle = each(Wait(0), Wait(5))
  expect watched(hold, Setup { ..drag_on, settle }).results.points is [point]
    and point.reading.force.value == 1500
    and point.reading.drag?.value == 500
    and point.reading.from == settle + 1.5
}

// The drag has gusts of its own, and falls through the first seconds of every twenty.
fn with_gusty_drag(samples: [Sample]) -> List<Sample> {
  var rng = random.new(2)
  samples.map(sample => {
    drag = 500.0 + 5.0 * (-(F64(sample.time) % 20.0)).exp() + 0.3 * rng.normal()
    Sample { ..sample, drag }
  })
}

test "a point's force and drag are plain averages of the same samples" (stretches: List<Stretch>) {
  samples = with_gusty_drag(samples_of([Stretch.quiet(255)] + stretches))
  points = watched(samples, drag_on).results.points
  expect not points.is_empty()
  for point in points {
    inside = samples.filter(sample => point.reading.from <= sample.time <= point.reading.to)
    expect inside.all(sample => not sample.is_moving) and inside.size == point.reading.count
    drag = point.reading.drag else panic("drag is on")
    expect (plain_average(inside, :force) - F64(point.reading.force.value)).abs() < 0.0051
    expect (plain_average(inside, :drag) - F64(drag.value)).abs() < 0.0051
  }
}

test "with drag off, a sample's drag changes nothing" (stretches: List<Stretch>) {
  samples = samples_of([Stretch.quiet(60)] + stretches)
  expect watched(with_gusty_drag(samples)).results.points == watched(samples).results.points
}
