// How near to the truth a point is, over many simulated holds.
import random
import ./samples { Sample }
import ./settling { Reading }
import ./setup { BlockLength, Setup, Wait }
import ./units { Seconds }
import ./watch { Watch }

// Each sample keeps a share of the last one's gust, and adds a random kick to it.
data Gusts { interval: Seconds, memory: F64, kick: F64 }

// These are README.md's, of about 1.7 N at 20 samples a second.
const usual_gusts = Gusts { interval: 0.05, memory: 0.7, kick: 1.2 }

// These are of 2 N, and last about a fifth of a second.
const strong_gusts = Gusts { interval: 0.1, memory: 0.6, kick: 1.6 }

// Holds until the target is met, or until the model moves at `end`. Apart from the gusts, the force
// is a function of the time.
fn gusty_hold(seed: Int, gusts: Gusts, setup: Setup, end: Seconds, force: fn(F64) -> F64) -> Watch {
  var rng = random.new(seed), gust = 0.0, time = Seconds(0), monitor = Watch.new(setup)
  while monitor.phase is not :measured and time <= end {
    gust = gusts.memory * gust + gusts.kick * rng.normal()
    monitor.follow(Sample {
      time,
      speed: 50.0,
      force: gust + force(F64(time)),
      is_moving: time == end,
      position: "wing",
    })

    time += gusts.interval
  }

  monitor
}

// The readings of `count` holds, whose force starts at `size` newtons and dies away to zero. Each
// has to meet the target before `end`.
fn readings_after_transient(
  count: Size,
  size: F64,
  time_constant: F64,
  setup: Setup = Setup {},
  gusts: Gusts = usual_gusts,
  end: Seconds = 600,
) -> List<Reading> {
  List.filled_by(count, seed => {
    monitor = gusty_hold(seed, gusts, setup, end, t => size * (-t / time_constant).exp())
    expect monitor.phase is :measured
    monitor.results.points[0].reading
  })
}

fn count_within_uncertainty(readings: [Reading]) -> Int {
  readings.count(reading => reading.force.value.abs() <= reading.force.uncertainty)
}

test "about nine points in ten are within their uncertainty of the truth, after about 30 s" {
  readings = readings_after_transient(200, 30.0, 1.5, gusts: strong_gusts, end: 150)
  expect count_within_uncertainty(readings) >= 176
  expect readings.sum(reading => F64(reading.to)) / 200.0 < 40.0
}

test "a force that's slow to settle is waited for" {
  readings = readings_after_transient(200, 30.0, 6.0, gusts: strong_gusts, end: 150)
  expect count_within_uncertainty(readings) >= 150
  expect readings.sum(reading => F64(reading.from)) / 200.0 > 24.0
}

// These are README.md's figures. They're held from both sides, so that it's rewritten if they move.
test "a transient that's much slower than a block passes for settled, be it large or small" {
  set_time_limit(120s)
  (time_constant, size, block, percent_within, mean_error) = each(
    (1.5, 5.0, BlockLength(0.5), 90, 0.1),
    (6.0, 2.0, BlockLength(0.5), 60, 0.4),
    (6.0, 30.0, BlockLength(0.5), 75, 0.3),
    (10.0, 2.0, BlockLength(0.5), 35, 0.7),
    (10.0, 5.0, BlockLength(0.5), 40, 0.7),
    (10.0, 30.0, BlockLength(0.5), 35, 0.7),
    (20.0, 5.0, BlockLength(0.5), 10, 1.5),
    (60.0, 5.0, BlockLength(0.5), 0, 3.8),
    // A block that's a quarter of the time constant is long enough.
    (10.0, 2.0, BlockLength(2.5), 90, 0.1),
    (10.0, 5.0, BlockLength(2.5), 90, 0.1),
  )
  readings = readings_after_transient(240, size, time_constant, Setup { block })
  within = count_within_uncertainty(readings)
  error = readings.sum(reading => F64(reading.force.value)) / 240.0
  expect (within * 100 / 240 - percent_within).abs() <= 5
  expect (error - mean_error).abs() <= 0.1
}

// These are README.md's figures too.
test "a wait cures a slow transient, if little of it is left by then" {
  set_time_limit(120s)
  (time_constant, size, settle, percent_within, seconds_held) = each(
    (10.0, 5.0, Wait(0), 39, 31.0),
    (10.0, 5.0, Wait(10), 30, 30.0),
    (10.0, 5.0, Wait(20), 74, 36.0),
    (10.0, 5.0, Wait(30), 87, 46.0),
    (10.0, 5.0, Wait(40), 92, 56.0),
    (10.0, 30.0, Wait(30), 38, 49.0),
    (10.0, 30.0, Wait(60), 94, 76.0),
    (20.0, 5.0, Wait(80), 91, 96.0),
    (60.0, 5.0, Wait(240), 92, 257.0),
  )
  readings = readings_after_transient(240, size, time_constant, Setup { settle })
  within = count_within_uncertainty(readings)
  expect within * 100 / 240 == percent_within
  expect (readings.sum(reading => F64(reading.to)) / 240.0 - seconds_held).abs() <= 1.0
}

// These are README.md's figures too.
test "gusts can hide a creep, however long the wait" {
  set_time_limit(120s)
  (slope, settle, percent_met, percent_cut_short) = each(
    (0.0, Wait(0), 97, 2),
    (0.03, Wait(0), 93, 5),
    (0.07, Wait(0), 79, 7),
    (0.07, Wait(60), 78, 10),
    (0.2, Wait(0), 17, 12),
    (0.5, Wait(0), 0, 0),
  )
  setup = Setup { settle }
  holds =
    List.filled_by(240, seed => gusty_hold(seed, usual_gusts, setup, settle + 30, t => slope * t))
  points = holds.flat_map(monitor => monitor.results.points)
  met = points.count(point => point.reading.meets_targets(setup))
  expect met * 100 / 240 == percent_met and (points.size - met) * 100 / 240 == percent_cut_short
}

// The times are those that it takes if no force is ever found to be heading one way.
test "looking for a creep makes an ordinary gusty hold less than a tenth longer" {
  (size, seconds_held) = each((0.0, 16.28), (5.0, 19.22))
  readings = readings_after_transient(240, size, 1.5)
  expect readings.sum(reading => F64(reading.to)) / 240.0 < seconds_held * 1.1
}
