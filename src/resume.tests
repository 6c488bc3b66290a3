import io
import random
import system { FakeDisk }
import ./helpers {
  drag_header, drag_on, frozen, log_header, log_lines, moving, results_of, shaped, steady, thinned,
}
import ./results { Point }
import ./settling { Average }
import ./setup { BlockLength, Precision }
import ./units { Newtons }

with Fs, Disk, FileInfo, FileControl = FakeDisk.new()

// The points at the end of the log, when the monitor starts from a table that has `saved` in it.
fn points_after(log: Str, saved: [Point], setup: Setup = Setup {}) -> List<Point> {
  io.save("log.csv", (if setup.drag is none { log_header } else { drag_header }) + log)
  loaded = results_csv.decode(results_csv.encode(results_of(saved), setup), setup)
  var source = Feed.open("log.csv", setup)
  var monitor = resume(edit source, loaded, setup)
  while source.next() is some(line) {
    match line {
      :sample(sample) => monitor.follow(sample)
      :damaged(damage) => monitor.follow_damaged_line(damage)
    }
  }

  monitor.results.points
}

// A hold of 25,000 blocks is only judged at every 26th, and these end at various places between.
test "a very long hold that was cut short gives no second point after a restart" {
  var rng = random.new(1)
  setup = Setup { block: 0.1, force: Precision { target: 0.01 } }
  hold = shaped(0, each(2500..2503), "wing", _ => 1500.0 + 10.0 * rng.normal(), rate: 10)
  log = log_lines(hold + moving(2600, 2601))
  first = points_after(log, [], setup)
  expect first.size == 1 and points_after(log, first, setup) == first
}

test "a restart with a lower target carries on measuring, from after the last point" {
  var rng = random.new(1)
  log = log_lines(shaped(0, 120, "wing", _ => 1500.0 + rng.normal(), rate: 10))
  first = points_after(log, [])
  second = points_after(log, first, Setup { force: Precision { target: 0.1 } })
  expect first.size == 1 and second.size == 2 and second[0] == first[0]
  expect second[1].reading.force.uncertainty <= 0.1
}

test "a new wait at a restart keeps the saved points, and applies to the holds after them" {
  log = log_lines(steady(0, 12) + moving(12, 13) + steady(13, 60))
  first = points_after(log, [])[..1]
  expect points_after(log, first, Setup { settle: 30 }).map(point => point.reading.from)
    == [0.5, 43.55]  // The first sample under a new name counts as part of the move.
}

type Length = Int where 0 <= it <= 25

type Event =
  | quiet(Length)
  | noisy(Length)
  | frozen(Length)
  | move
  | rename
  | slow_air
  | clock_jump(i8)
  | damage

type Events = List<Event> where it.size <= 12

fn log_of(events: [Event]) -> Text {
  var log = "", time = 0, position = "a", rng = random.new(1)
  for index, event in events {
    match event {
      :quiet(length) | :noisy(length) => {
        noise = if event is :noisy(_) { 8.0 } else { 0.1 }
        log += log_lines(
          shaped(time, time + length, position, _ => F64(index) + noise * rng.normal(), rate: 10)
        )
        time += length
      }
      :frozen(length) => {
        log += log_lines(shaped(time, time + length, position, _ => 999.0, rate: 10))
        time += length
      }
      :move => log += "{time},50,999,1,{position}\n"
      :rename => position = "p{index}"
      :slow_air => log += "{time},20,999,0,{position}\n"
      :clock_jump(seconds) => time += Int(seconds) / 4
      :damage => log += "{time},50\n"
    }
  }

  log
}

test "a restart after any point gives the points of a run that never stopped" (events: Events) {
  setup = each(Setup {}, Setup { settle: 1 })
  log = log_of([Event.quiet(12), :move, :noisy(15)] + events + [Event.move])
  all = points_after(log, [], setup)
  expect not all.is_empty()
  for count in 1..=all.size { expect points_after(log, all[..count], setup) == all }
}

// Here it's the drag that's noisy or frozen, while the force stays quiet.
fn drag_log_of(events: [Event]) -> Text {
  var rng = random.new(2)
  log_of(events)
    .lines()
    .map(line => {
      var cells = line.split(',').map(cell => Text(cell))
      cells.insert(2, "{1500.0 + 0.1 * rng.normal()}")
      "{cells.join(",")}\n"
    })
    .join("")
}

test "with drag on, a restart gives the points of a run that never stopped" (events: Events) {
  setup = each(drag_on, Setup { ..drag_on, settle: 1 })
  log = drag_log_of([Event.quiet(15), :move, :noisy(25)] + events + [Event.move])
  all = points_after(log, [], setup)
  expect not all.is_empty()
  for count in 1..=all.size { expect points_after(log, all[..count], setup) == all }
}

// Like `thinned`, but a line that follows a gap or a step back in time is left whole.
fn thinned_between_breaks(log: Str) -> Text {
  whole = log.lines()
  var thin = "", before = 0.0
  for index, line in thinned(log).lines() {
    time = line.cut(',').0.to_float() else panic("each line begins with its time")
    thin.add(if 0.0 <= time - before <= 0.5 { line } else { whole[index] })
    thin.add("\n")
    before = time
  }

  thin
}

// A damaged line would cost a thinned log more than a whole one, so feed.tests has those.
test "a thinned log gives the whole log's points, with or without a restart" (events: Events) {
  undamaged = events.filter(event => event is not :damage)
  story = [Event.quiet(15), :move, :noisy(25)] + undamaged + [Event.move]
  (setup, log) = each((Setup {}, log_of(story)), (drag_on, drag_log_of(story)))
  all = points_after(log, [], setup)
  expect not all.is_empty()
  for count in 0..=all.size {
    expect points_after(thinned_between_breaks(log), all[..count], setup) == all
  }
}

// A gusty hold of two minutes, at about 20 samples a second and now and then at 500.
fn uneven_hold(seed: Int) -> List<Sample> {
  var rng = random.new(seed), samples = List<Sample>(), time = Seconds(0), gust = 0.0
  while time < 120 {
    gust = 0.7 * gust + 0.5 * rng.normal()
    (force, drag) = (1500.0 + gust, 500.0 + 0.2 * rng.normal())
    samples.push(Sample { time, speed: 50.0, force, drag, is_moving: false, position: "wing" })
    time += Seconds.units(if samples.size % 200 < 100 { 2000 } else { 40_000 + rng.below(20_000) })
  }

  samples
}

test "an unevenly sampled point is found again, even with another block" (seed: u8) {
  set_time_limit(120s)
  (block, later) = (each(BlockLength(0.5), BlockLength(0.125), BlockLength(1.5)), each(0, 1))
  (setup, hold) = (Setup { ..drag_on, block }, uneven_hold(Int(seed)))
  log = log_lines(hold, drag_header)
  first = points_after(log, [], setup)
  expect first.size == 1
  expect points_after(log, first, Setup { ..setup, block: block + Seconds(later) }) == first
}

test "an unevenly sampled point isn't found in a log whose force or drag differs" {
  hold = uneven_hold(1)
  (force, drag) = each((0.3, 0.0), (0.0, 0.1))
  other = hold.map(s => Sample { ..s, force: s.force + force, drag: s.drag + drag })
  first = points_after(log_lines(hold, drag_header), [], drag_on)
  expect points_after(log_lines(other, drag_header), first, drag_on) fails Unusable { .. }
}

test "the old block is looked for among lengths of up to three significant digits" {
  lengths = three_digit_lengths(1.5)
  expect lengths.first_items(2) == [1.5, 1.49] and lengths.last_items(2) == [0.00101, 0.001]
  expect lengths.size == 3 * 900 + 51 and lengths.has(0.125)
  expect three_digit_lengths(0.001) == [0.001] and three_digit_lengths(0.000999).is_empty()
}

test "a point that was saved as the plain mean of uneven samples is found and kept" {
  hold = uneven_hold(1)
  point = points_after(log_lines(hold), [])[0]
  inside = hold.filter(sample => point.reading.from <= sample.time <= point.reading.to)
  force = Newtons.from_float(inside.sum(sample => sample.force) / F64(inside.size), :half_even)
    else panic("it's finite")
  expect (force - point.reading.force.value).abs() > 0.01

  older = Point {
    ..point,
    reading: Reading { ..point.reading, force: Average { ..point.reading.force, value: force } },
  }

  expect points_after(log_lines(hold), [older]) == [older]
}
