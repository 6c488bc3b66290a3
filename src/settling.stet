// Finds where a force has settled, and how well its average is known from there on.
//
// Samples that are close in time are alike, so their scatter would promise far too much. All the
// judging here is done on the averages of blocks.
import ./units { Force, Newtons, Time, Uncertainty }

// The fewest settled blocks whose scatter is trusted.
const min_blocks = 20

// Keeps the allowance for correlation finite.
const max_correlation = 0.9

// Consecutive samples. `from` and `to` are the times of the first and the last.
pub data Block { from: Time, to: Time, count: Size, total: F64 } where count >= 1

// The average of every sample from one time to another, both included.
pub data Reading { from: Time, to: Time, count: Size, force: Force, uncertainty: Uncertainty }
  where from < to

// Returns none until enough of the blocks have settled.
pub fn settled_reading(blocks: [Block], target: Uncertainty) -> Reading? {
  // A reading leaves out at least the first block, and is of all the rest, which are 20 or more.
  claim if result is some(reading) {
    any first in 1..=blocks.size - 20 { is_reading_of(reading, blocks[first..]) }
  }

  if blocks.size <= min_blocks { return none }
  means = blocks.map(block => block.total / F64(block.count))

  // The best cut is where the transient sinks into the noise, which leaves its tail in. Half as
  // much again takes most of that out.
  cut = best_cut(means)
  settled = means.size - cut - cut / 2
  if settled < min_blocks { return none }

  // A longer hold is judged on longer groups of blocks, in which slower unsteadiness shows.
  group_size = settled / min_blocks
  first = means.size - settled.floor_div(group_size) * group_size
  groups = means[first..].chunks(group_size).map(group => mean(group))

  // If the best cut is the latest one allowed, the force is still on its way somewhere. That's only
  // overlooked if it's moving too slowly to matter.
  creep = difference_between_halves(groups)
  if cut == means.size / 2 and creep > F64(target) / 2.0 { return none }

  average(blocks[first..], uncertainty: max(margin_of_error(groups), creep))
}

pub spec fn is_reading_of(reading: Reading, blocks: [Block]) -> Bool {
  blocks.size > 0
    and reading.from == blocks[0].from
    and reading.to == blocks[blocks.size - 1].to
    and reading.count == blocks.sum(block => block.count)
}

// How many blocks to drop so that the rest have the smallest standard error (the MSER rule). It's
// at least the first block, and at most half of them.
fn best_cut(means: [F64]) -> Size {
  require means.size >= 2

  claim 1 <= result <= means.size / 2

  // Sums are taken from the last value, or a large force would drown its scatter in rounding.
  origin = means[means.size - 1]
  var sum = 0.0, squares = 0.0, best = 1, best_score = F64.infinity()
  for cut in reverse 1..means.size {
    offset = means[cut] - origin
    sum += offset
    squares += offset * offset
    count = F64(means.size - cut)
    score = (squares - sum * sum / count) / (count * count)
    if cut <= means.size / 2 and score <= best_score { (best, best_score) = (cut, score) }
  }

  best
}

fn difference_between_halves(values: [F64]) -> F64 {
  half = values.size / 2
  (mean(values.first_items(half)) - mean(values.last_items(half))).abs()
}

// Half the width of the mean's 95% interval, widened if each value tends to follow the one before.
fn margin_of_error(values: [F64]) -> F64 {
  center = mean(values)
  var squares = 0.0, products = 0.0, previous = 0.0
  for value in values {
    offset = value - center
    squares += offset * offset
    products += offset * previous
    previous = offset
  }

  if squares == 0.0 { return 0.0 }

  // A short series understates its correlation by about (1 + 3r) / n.
  count = F64(values.size)
  measured = products / squares
  correlation = (measured + (1.0 + 3.0 * measured) / count).clamp(0.0, max_correlation)
  variance = squares / (count - 1.0) * (1.0 + correlation) / (1.0 - correlation)
  student_t(count - 1.0) * (variance / count).sqrt()
}

// The two-sided 95% point of Student's t. It's good to three places from 19 degrees of freedom up.
fn student_t(degrees: F64) -> F64 { 1.96 + 2.37 / degrees + 3.0 / (degrees * degrees) }

fn mean(values: [F64]) -> F64 { values.sum() / F64(values.size) }

fn average(blocks: [Block], uncertainty: F64) -> Reading {
  claim is_reading_of(result, blocks)

  count = blocks.sum(block => block.count)
  force = Newtons.from_float(blocks.sum(block => block.total) / F64(count), :half_even)
    else panic("an average of forces is finite")
  margin = Newtons.from_float(uncertainty, :ceiling) else panic("the scatter of forces is finite")
  Reading {
    from: blocks[0].from,
    to: blocks[blocks.size - 1].to,
    count,
    force,
    uncertainty: max(margin, 0.01),
  }
}
