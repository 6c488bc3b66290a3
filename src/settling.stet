// Finds where a force has settled, and how well its average is known from there on.
//
// Samples that are close in time are alike, so their scatter would promise far too much. All the
// judging here is done on the averages of blocks.
import ./blocks { Block }
import ./setup { Setup }
import ./units { Force, Newtons, Quantity, Time, Uncertainty }

// The fewest settled blocks whose scatter is trusted.
pub const min_blocks = 20

// Keeps the allowance for correlation finite.
const max_correlation = 0.9

pub data Average { value: Force, uncertainty: Uncertainty }

// The averages of the blocks from one time to another, both included, which have `count` samples.
// The drag is none unless it's watched.
pub data Reading { from: Time, to: Time, count: Size, force: Average, drag: Average? = none }
  where from < to

pub fn Reading.average_of(self, quantity: Quantity) -> Average? {
  claim result == if quantity == :drag { @drag } else { some(@force) }

  match quantity {
    :force => @force
    :drag => @drag
  }
}

pub fn Reading.meets_targets(self, setup: Setup) -> Bool {
  claim result
    == not (@force.uncertainty > setup.force.target
      or (setup.drag is some(asked)
        and not (@drag is some(drag) and drag.uncertainty <= asked.target)))

  not @misses_target(:force, setup) and not @misses_target(:drag, setup)
}

// A quantity that isn't watched has no target to miss.
pub fn Reading.misses_target(self, quantity: Quantity, setup: Setup) -> Bool {
  asked = setup.precision_of(quantity) else return false
  found = @average_of(quantity) else return true
  found.uncertainty > asked.target
}

// What's holding things up.
pub type Culprit = force | drag | both

table culprit_of(is_force: Bool, is_drag: Bool) -> Culprit? {
  true  | true  => :both
  true  | false => :force
  false | true  => :drag
  false | false => none
}

pub type Progress = unsettled(Culprit) | settled(Reading)

pub fn Progress.reading(self) -> Reading? {
  if self is :settled(reading) { reading } else { none }
}

pub fn judge(blocks: [Block], setup: Setup) -> Progress {
  // A reading leaves out at least the first block, and is of all the rest, which are 20 or more.
  claim if result is :settled(reading) {
    any first in 1..=blocks.size - 20 { is_reading_of(reading, blocks[first..]) }
  }

  // It's given once all that's watched has settled, and until then the culprit is what hasn't.
  claim (result is :unsettled(:force | :both))
    == not has_settled(blocks, :force, setup.force.target, setup)
  claim (result is :unsettled(:drag | :both))
    == (setup.drag is some(drag) and not has_settled(blocks, :drag, drag.target, setup))

  force_opening = watched_opening(blocks, :force, setup)
  drag_opening = watched_opening(blocks, :drag, setup)
  kept = blocks[max(force_opening else 0, drag_opening else 0)..]
  culprit = culprit_of(
    is_force: is_unsettled(:force, force_opening, kept, setup),
    is_drag: is_unsettled(:drag, drag_opening, kept, setup),
  )

  if culprit is some(unsettled) { :unsettled(unsettled) } else { :settled(reading_of(kept, setup)) }
}

fn watched_opening(blocks: [Block], quantity: Quantity, setup: Setup) -> Size? {
  opening_of(blocks, quantity, (try setup.precision_of(quantity)).target)
}

// `kept` is what's left after the longer opening. A quantity that isn't watched holds nothing up.
fn is_unsettled(quantity: Quantity, opening: Size?, kept: [Block], setup: Setup) -> Bool {
  asked = setup.precision_of(quantity) else return false
  opening is none or is_creeping(kept, quantity, asked.target)
}

// Whether the quantity's own opening is over, and it doesn't creep after the longer one.
spec fn has_settled(
  blocks: [Block],
  quantity: Quantity,
  target: Uncertainty,
  setup: Setup,
) -> Bool {
  of_force = opening_of(blocks, :force, setup.force.target) else 0
  of_drag = if setup.drag is some(drag) { opening_of(blocks, :drag, drag.target) else 0 } else { 0 }
  opening_of(blocks, quantity, target) is not none
    and not is_creeping(blocks[max(of_force, of_drag)..], quantity, target)
}

// The longer opening is discarded from both, and both averages are of all the blocks that are left.
pub proof fn averages_share_their_blocks(blocks: [Block], setup: Setup) {
  claim if judge(blocks, setup) is :settled(reading) {
    opening_of(blocks, :force, setup.force.target) is some(of_force)
      and if setup.drag is some(drag) {
        opening_of(blocks, :drag, drag.target) is some(of_drag)
          and is_reading_of(reading, blocks[max(of_force, of_drag)..])
          and has_means_of(reading, blocks[max(of_force, of_drag)..], setup)
      } else {
        is_reading_of(reading, blocks[of_force..])
          and has_means_of(reading, blocks[of_force..], setup)
      }
  }
}

// How many blocks to discard. Returns none until enough of them have settled.
fn opening_of(blocks: [Block], quantity: Quantity, target: Uncertainty) -> Size? {
  claim if result is some(opening) { 1 <= opening <= blocks.size - 20 }

  if blocks.size <= min_blocks { return none }
  means = means_of(blocks, quantity)

  // The best cut is where the transient sinks into the noise, which leaves its tail in. Half as
  // much again takes most of that out.
  cut = best_cut(means)
  settled = means.size - cut - cut / 2
  if settled < min_blocks { return none }

  // Only whole groups are kept.
  opening = means.size - settled + settled % group_size(settled)

  is_latest_cut = cut == means.size / 2
  if is_latest_cut and is_opening_unfinished(means[opening..], target) { return none }
  opening
}

// This and `is_creeping` both compare a reading's halves, and each catches what the other misses.
//
// If the best cut is the latest one allowed, the opening isn't over, unless what's left moves by no
// more than half the target. The cut is evidence enough, so this holds even in gusts that would
// hide a creep.
fn is_opening_unfinished(means: [F64], target: Uncertainty) -> Bool {
  difference_between_halves(grouped(means)) > F64(target) / 2.0
}

// Whether the quantity is still heading one way, and fast enough to matter. Gusts move it further
// from one group to the next than from one half to the other. A rise or fall of any shape doesn't,
// since its halves differ by at least 1.9 times its average step.
//
// This applies wherever the cut is, and an upset or a climb that steepens can put that early.
// Unlike an opening, a creep of exactly half the target counts.
fn is_creeping(blocks: [Block], quantity: Quantity, target: Uncertainty) -> Bool {
  groups = grouped(means_of(blocks, quantity))
  change = difference_between_halves(groups)
  change >= F64(target) / 2.0 and change > average_step(groups)
}

fn means_of(blocks: [Block], quantity: Quantity) -> List<F64> {
  blocks.map(block => block.total_of(quantity) / F64(block.count))
}

// A longer hold is judged on longer groups of blocks, in which slower unsteadiness shows.
fn group_size(blocks: Size) -> Size { blocks / min_blocks }

fn grouped(means: [F64]) -> List<F64> {
  means.chunks(group_size(means.size)).map(group => mean(group))
}

pub spec fn is_reading_of(reading: Reading, blocks: [Block]) -> Bool {
  blocks.size > 0
    and reading.from == blocks[0].from
    and reading.to == blocks[blocks.size - 1].to
    and reading.count == blocks.sum(block => block.count)
}

// Whether the force, and the drag if it's watched, are both the means of just these blocks.
spec fn has_means_of(reading: Reading, blocks: [Block], setup: Setup) -> Bool {
  // Each block is given the weight of the first.
  weight = F64(blocks[0].count)
  total = blocks.sum(block => block.force_total * (weight / F64(block.count)))
  drag_total = blocks.sum(block => block.drag_total * (weight / F64(block.count)))
  force = Newtons.from_float(total / (weight * F64(blocks.size)), :half_even)
  drag = Newtons.from_float(drag_total / (weight * F64(blocks.size)), :half_even)
  force == some(Newtons(reading.force.value))
    and if reading.drag is some(found) {
      setup.drag is not none and drag == some(Newtons(found.value))
    } else {
      setup.drag is none
    }
}

// How many blocks to drop so that the rest have the smallest standard error (the MSER rule). It's
// at least the first block, and at most half of them.
fn best_cut(means: [F64]) -> Size {
  require means.size >= 2

  claim 1 <= result <= means.size / 2

  // Sums are taken from the last value, or a large force would drown its scatter in rounding.
  origin = means[means.size - 1]
  var sum = 0.0, squares = 0.0, best = 1, best_score = F64.infinity()
  for cut in reverse 1..means.size {
    offset = means[cut] - origin
    sum += offset
    squares += offset * offset
    count = F64(means.size - cut)
    score = (squares - sum * sum / count) / (count * count)
    if cut <= means.size / 2 and score <= best_score { (best, best_score) = (cut, score) }
  }

  best
}

fn difference_between_halves(values: [F64]) -> F64 {
  half = values.size / 2
  (mean(values.first_items(half)) - mean(values.last_items(half))).abs()
}

fn average_step(values: [F64]) -> F64 {
  mean(List.filled_by(values.size - 1, i => (values[i + 1] - values[i]).abs()))
}

// Half the width of the mean's 95% interval, widened if each value tends to follow the one before.
fn margin_of_error(values: [F64]) -> F64 {
  center = mean(values)
  var squares = 0.0, products = 0.0, previous = 0.0
  for value in values {
    offset = value - center
    squares += offset * offset
    products += offset * previous
    previous = offset
  }

  if squares == 0.0 { return 0.0 }

  // A short series understates its correlation by about (1 + 3r) / n.
  count = F64(values.size)
  measured = products / squares
  correlation = (measured + (1.0 + 3.0 * measured) / count).clamp(0.0, max_correlation)
  variance = squares / (count - 1.0) * (1.0 + correlation) / (1.0 - correlation)
  student_t(count - 1.0) * (variance / count).sqrt()
}

// The two-sided 95% point of Student's t. It's good to three places from 19 degrees of freedom up.
fn student_t(degrees: F64) -> F64 { 1.96 + 2.37 / degrees + 3.0 / (degrees * degrees) }

fn mean(values: [F64]) -> F64 { values.sum() / F64(values.size) }

pub fn reading_of(blocks: [Block], setup: Setup) -> Reading {
  require blocks.size >= min_blocks

  claim is_reading_of(result, blocks) and has_means_of(result, blocks, setup)

  Reading {
    from: blocks[0].from,
    to: blocks[blocks.size - 1].to,
    count: blocks.sum(block => block.count),
    force: average(blocks, :force),
    drag: if setup.watches(:drag) { average(blocks, :drag) } else { none },
  }
}

// Each block counts for the same, as if it had as many samples as the first. For even blocks that's
// the mean of the samples to the last bit, where a mean of means could round a tie the other way.
fn mean_of_blocks(blocks: [Block], quantity: Quantity) -> F64 {
  count = F64(blocks[0].count)
  total = blocks.sum(block => block.total_of(quantity) * (count / F64(block.count)))
  total / (count * F64(blocks.size))
}

fn average(blocks: [Block], quantity: Quantity) -> Average {
  value = Newtons.from_float(mean_of_blocks(blocks, quantity), :half_even)
    else panic("an average of forces is finite")

  groups = grouped(means_of(blocks, quantity))
  uncertainty = max(margin_of_error(groups), difference_between_halves(groups))
  margin = Newtons.from_float(uncertainty, :ceiling) else panic("the scatter of forces is finite")
  Average { value, uncertainty: max(margin, 0.01) }
}
