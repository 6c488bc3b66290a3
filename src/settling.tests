import random
import ./helpers { drag_on }
import ./setup { Precision }

// Blocks of one sample each, a second apart.
fn blocks_of(count: Size, force: fn(F64) -> F64) -> List<Block> {
  List.filled_by(count, i => Block {
    from: Time(i),
    to: Time(i),
    count: 1,
    force_total: force(F64(i)),
  })
}

fn settled_reading(blocks: [Block], target: Uncertainty) -> Reading? {
  judge(blocks, Setup { force: Precision { target } }).reading()
}

fn zigzag(second: F64) -> F64 {
  if second % 2.0 == 0.0 { 1.0 } else { -1.0 }
}

test "a steady force needs twenty blocks after the first" {
  expect settled_reading([], 0.5) is none
  expect settled_reading(blocks_of(20, _ => 1500.0), 0.5) is none
  expect settled_reading(blocks_of(21, _ => 1500.0), 0.5)
    == Reading { from: 1, to: 20, count: 20, force: Average { value: 1500, uncertainty: 0.01 } }
}

test "the uncertainty of uncorrelated blocks is Student's interval" {
  // 2.093 * sqrt(20 / 19) / sqrt(20) is 0.4802.
  base = each(0.0, -1500.0, 999_000.0)
  reading = settled_reading(blocks_of(21, at => base + zigzag(at)), 0.5) else panic("it's settled")
  expect F64(reading.force.value) == base and reading.force.uncertainty == 0.49
}

test "the unsettled opening is discarded, with half as much again" {
  blocks = blocks_of(35, at => if at < 10.0 { 1600.0 } else { 1500.0 })
  expect settled_reading(blocks, 0.5)
    == Reading { from: 15, to: 34, count: 20, force: Average { value: 1500, uncertainty: 0.01 } }
}

test "a force that keeps climbing never settles" {
  expect settled_reading(blocks_of(each(21, 80, 200, 5000), at => at * 0.1), 0.5) is none
}

test "a creep that's too slow to matter settles, and counts as uncertainty" {
  reading = settled_reading(blocks_of(80, at => at * 0.0195), 0.5) else panic("it's settled")
  expect reading.force.uncertainty >= 0.2
}

// The zigzag's steps are larger than the change, so none of these is a creep.
test "after the latest cut allowed, halves that differ by over half the target aren't settled" {
  (opening, change, is_settled) = each((40.0, 0.25, true), (40.0, 0.26, false), (39.0, 1.0, true))
  blocks = blocks_of(80, at => {
    zigzag(at) + if at < opening { 100.0 } else if at < 70.0 { 0.0 } else { change }
  })

  expect (settled_reading(blocks, 0.5) is not none) == is_settled
}

// The rise is all in the last block, so the halves differ by a tenth of it.
test "after the earliest cut, a rise that parts the halves by half the target isn't settled" {
  (rise, is_settled) = each((2.4, true), (2.5, false))
  blocks = blocks_of(21, at => if at < 20.0 { 0.0 } else { rise })
  expect opening_of(blocks, :force, 0.5) == 1
  expect (settled_reading(blocks, 0.5) is not none) == is_settled
}

test "a block with more samples counts for no more" {
  var blocks = blocks_of(21, at => 100.0 + zigzag(at))
  blocks[2] = Block { from: 2, to: 2.5, count: 21, force_total: 21.0 * 101.0 }
  expect settled_reading(blocks, 0.5)?.force.value == 100
}

// Forces to one place often average to a tie between two hundredths.
test "an evenly sampled reading is the mean of its samples, even at a tie" {
  var rng = random.new(1)
  for _ in 0..500 {
    blocks = blocks_of(20, _ => F64(150_000 + rng.below(100)) / 10.0)
      .map(block => Block { ..block, count: 10 })
    expected = Newtons.from_float(blocks.sum(block => block.force_total) / 200.0, :half_even)
    expect some(Newtons(reading_of(blocks, Setup {}).force.value)) == expected
  }
}

test "slow unsteadiness widens the interval enough to hold the true force" {
  var hits = 0
  for seed in 0..200 {
    var rng = random.new(seed), gust = 0.0
    blocks = blocks_of(300, _ => {
      gust = 0.8 * gust + rng.normal()
      gust
    })

    if settled_reading(blocks, 5) is some(reading)
        and reading.force.value.abs() <= reading.force.uncertainty {
      hits += 1
    }
  }

  // Taking the blocks as independent would give about 100.
  expect hits >= 175
}

test "the wildest forces still give a reading in range" {
  period = each(1.0, 2.0, 10.0, 19.0)

  // With 40 settled blocks they'd be grouped in pairs, in which a zigzag cancels out.
  blocks = blocks_of(40, at => 1_110_000.0 * zigzag((at / period).floor()))
  match settled_reading(blocks, 10_000_000) {
    some(reading) => expect reading.force.uncertainty > 100_000
    none => expect period == 19.0  // So slow a swing is taken for an unsettled opening.
  }
}

fn plain_mean(values: [F64]) -> F64 { values.sum() / F64(values.size) }

fn plain_squares(values: [F64]) -> F64 {
  center = plain_mean(values)
  values.sum(value => (value - center).powi(2))
}

// The rule for the opening, worked out the slow way for blocks of one sample each. Returns the
// first block after it.
fn plain_opening(forces: [F64], target: F64) -> Int? {
  size = forces.size
  cuts = List.filled_by(size / 2, i => i + 1)
  cut = try cuts.min_by(at => plain_squares(forces[at..]) / F64(size - at).powi(2))
  left = size - cut * 3 / 2
  if left < 20 { return none }

  length = left / 20
  first = size - (left - left % length)
  groups = forces[first..].chunks(length).map(group => plain_mean(group))
  if cut == size / 2 and plain_creep(groups) > target / 2.0 { return none }
  first
}

// Whether these, which are a whole number of groups, are level or move too little to matter.
fn plain_is_level(forces: [F64], target: F64) -> Bool {
  groups = forces.chunks(forces.size / 20).map(group => plain_mean(group))
  var travel = 0.0
  for i in 1..groups.size { travel += (groups[i] - groups[i - 1]).abs() }
  is_heading_one_way = plain_creep(groups) > travel / F64(groups.size - 1)
  not is_heading_one_way or plain_creep(groups) < target / 2.0
}

// The whole rule. Returns the first block that's averaged and the uncertainty.
fn plain_reading(forces: [F64], target: F64) -> (Int, F64)? {
  first = try plain_opening(forces, target)
  if not plain_is_level(forces[first..], target) { return none }
  (first, plain_uncertainty(forces[first..]))
}

fn plain_creep(groups: [F64]) -> F64 {
  half = groups.size / 2
  (plain_mean(groups[..half]) - plain_mean(groups[groups.size - half..])).abs()
}

fn plain_margin(groups: [F64]) -> F64 {
  count = F64(groups.size)
  offsets = groups.map(group => group - plain_mean(groups))
  lagged = List.filled_by(groups.size - 1, i => offsets[i] * offsets[i + 1]).sum()
  measured = lagged / plain_squares(groups)
  alike = (measured + (1.0 + 3.0 * measured) / count).clamp(0.0, 0.9)
  error = (plain_squares(groups) / (count - 1.0) / count * (1.0 + alike) / (1.0 - alike)).sqrt()
  student_t(count - 1.0) * error
}

test "Student's t matches the tables" {
  (degrees, tabled) = each((19.0, 2.093), (24.0, 2.064), (30.0, 2.042), (38.0, 2.024))
  expect (student_t(degrees) - tabled).abs() < 0.001
}

test "a reading agrees with the plain rule, under any mix of gusts, transient and creep" {
  (memory, transient, slope) = (each(0.0, 0.6, 0.97), each(0.0, 10.0), each(0.0, 0.02))
  var rng = random.new(1)
  for size in 0..160 {
    var gust = 0.0
    blocks = blocks_of(size, at => {
      gust = memory * gust + 0.2 * rng.normal()
      1500.0 + gust + transient * (-at / 5.0).exp() + slope * at
    })

    forces = blocks.map(block => block.force_total)
    found = settled_reading(blocks, 0.5)
    expected = plain_reading(forces, 0.5)
    expect (found is none) == (expected is none)
    if found is some(reading) and expected is some((first, uncertainty)) {
      expect reading.from == Time(first)
      expect (F64(reading.force.value) - plain_mean(forces[first..])).abs() < 0.0051
      expect -1e-9 < F64(reading.force.uncertainty) - uncertainty < 0.01
    }
  }
}

fn blocks_of_both(count: Size, force: fn(F64) -> F64, drag: fn(F64) -> F64) -> List<Block> {
  blocks_of(count, at => force(at))
    .map(block => Block { ..block, drag_total: drag(F64(block.from)) })
}

test "the longer opening is discarded from both the force and the drag" {
  (force_step, drag_step) = each((10.0, 2.0), (2.0, 10.0))
  blocks = blocks_of_both(
    35,
    at => if at < force_step { 1600.0 } else { 1500.0 },
    at => if at < drag_step { 520.0 } else { 500.0 },
  )
  drag = Average { value: 500, uncertainty: 0.01 }
  expect judge(blocks, drag_on) == :settled(Reading {
    from: 15,
    to: 34,
    count: 20,
    force: Average { value: 1500, uncertainty: 0.01 },
    drag,
  })
}

test "the force and the drag are each judged for a creep against their own target" {
  // This one moves by 0.2 N from one half to the other.
  blocks = blocks_of_both(80, at => at * 0.0195, at => at * 0.0195)
  expect judge(blocks, drag_on) == :unsettled(:drag)
  expect judge(blocks, Setup { force: Precision { target: 0.2 }, drag: Precision { target: 0.5 } })
    == :unsettled(:force)
  expect judge(blocks, Setup { ..drag_on, force: Precision { target: 0.2 } }) == :unsettled(:both)
  expect judge(blocks, Setup { drag: Precision { target: 0.5 } }) is :settled(_)
}

// The uncertainty of all of these, which are a whole number of groups.
fn plain_uncertainty(forces: [F64]) -> F64 {
  length = forces.size / 20
  expect forces.size % length == 0
  groups = forces.chunks(length).map(group => plain_mean(group))
  max(plain_margin(groups), plain_creep(groups))
}

fn gusty(edit rng: random.Rng, size: Size, transient: F64, slope: F64) -> List<F64> {
  var gust = 0.0
  List.filled_by(size, at => {
    gust = 0.6 * gust + 0.2 * rng.normal()
    gust + transient * (-F64(at) / 5.0).exp() + slope * F64(at)
  })
}

test "two averages agree with the plain rule, whichever of them is slower to settle" {
  (force_transient, drag_transient, slope) = (each(0.0, 10.0), each(0.0, 10.0), each(0.0, 0.01))
  var rng = random.new(1)
  for size in 0..160 {
    forces = gusty(edit rng, size, force_transient, slope)
    drags = gusty(edit rng, size, drag_transient, slope)
    blocks = List.filled_by(size, i => {
      Block { from: Time(i), to: Time(i), count: 1, force_total: forces[i], drag_total: drags[i] }
    })

    found = judge(blocks, drag_on)
    (force_first, drag_first) = (plain_opening(forces, 0.5), plain_opening(drags, 0.2))
    first = max(force_first else 0, drag_first else 0)
    has_force_settled = force_first is not none and plain_is_level(forces[first..], 0.5)
    has_drag_settled = drag_first is not none and plain_is_level(drags[first..], 0.2)
    match (has_force_settled, has_drag_settled) {
      (false, false) => expect found == :unsettled(:both)
      (false, true) => expect found == :unsettled(:force)
      (true, false) => expect found == :unsettled(:drag)
      (true, true) => {
        reading = found.reading() else panic("both have settled")
        drag = reading.drag else panic("drag is on")
        expect reading.from == Time(first) and reading.count == size - first
        for (mean, values) in [(reading.force, forces[first..]), (drag, drags[first..])] {
          expect (F64(mean.value) - plain_mean(values)).abs() < 0.0051
          expect -1e-9 < F64(mean.uncertainty) - plain_uncertainty(values) < 0.01
        }
      }
    }
  }
}

// From block `start` on, a rise of `size` that's spread over `length` blocks in some way.
data Rise { start: u8, length: u8, size: u8, shape: Shape }
type Shape = straight | steepening | flattening
type Rises = List<Rise> where it.size <= 4

fn height_at(block: F64, rises: [Rise]) -> F64 {
  rises.sum(rise => {
    share = ((block - F64(rise.start % 64)) / (F64(rise.length) + 1.0)).clamp(0.0, 1.0)
    F64(rise.size) / 10.0 * match rise.shape {
      :straight => share
      :steepening => share.powi(3)
      :flattening => share.sqrt()
    }
  })
}

test "whatever the shape of a rise or a fall, no reading moves by half the target" (rises: Rises) {
  (sign, upset, moves_drag) = (each(1.0, -1.0), each(0.0, 5.0), each(false, true))

  // The other one is steady too, but may have a longer opening, which is discarded from both.
  other_opening = each(0.0, 9.0)
  moving = List.filled_by(90, i => {
    sign * height_at(F64(i), rises) + if i < 3 { upset } else { 0.0 }
  })

  other = List.filled_by(90, i => if F64(i) < other_opening { 20.0 } else { 0.0 })
  (forces, drags, target) = if moves_drag { (other, moving, 0.2) } else { (moving, other, 0.5) }
  blocks = List.filled_by(90, i => {
    Block { from: Time(i), to: Time(i), count: 1, force_total: forces[i], drag_total: drags[i] }
  })

  for size in 21..=90 {
    reading = judge(blocks[..size], drag_on).reading() else continue
    first = size - reading.count
    if first >= 3 or upset == 0.0 {
      expect plain_creep(moving[first..size]) < target / 2.0 + 1e-9
    }
  }
}

test "a reading is the same however many samples each block has" (doublings: [u8; 60], seed: u8) {
  var rng = random.new(seed)
  (forces, drags) = (gusty(edit rng, 60, 3.0, 0.0), gusty(edit rng, 60, 0.0, 0.0))
  even = List.filled_by(60, i => {
    Block { from: Time(i), to: Time(i), count: 1, force_total: forces[i], drag_total: drags[i] }
  })

  // The counts are powers of two, so each block's means are exactly as they were.
  uneven = List.filled_by(60, i => {
    count = 1 << Int(doublings[i] % 11)
    (force_total, drag_total) = (forces[i] * F64(count), drags[i] * F64(count))
    Block { ..even[i], count, force_total, drag_total }
  })

  match (judge(even, drag_on), judge(uneven, drag_on)) {
    (:settled(expected), :settled(found)) =>
      expect Reading { ..found, count: expected.count } == expected
    (expected, found) => expect found == expected
  }
}
