// Compares a reading with the accepted runs of the unchanged car, allowing for their drift.
part baselines_lemmas

import ./results { Point, Results }
import ./settling { Reading }
import ./setup { Better, Repeat }
import ./units { Force, Newtons, Quantity, Uncertainty }

pub type Verdict = gain | loss | undecided

pub fn verdict_for(gain: Newtons, uncertainty: Newtons) -> Verdict {
  if gain > uncertainty { :gain } else if gain < -uncertainty { :loss } else { :undecided }
}

pub data Comparison {
  // What the unchanged car would have read at the same time.
  reference: Force,
  // How far that is from the first accepted baseline.
  drift: Newtons,
  gain: Newtons,
  uncertainty: Newtons,
  verdict: Verdict,
  is_provisional: Bool,
}

pub fn correction_name(is_provisional: Bool) -> Str {
  if is_provisional { "provisional" } else { "bracketed" }
}

pub type Baselines {
  pub readonly runs: List<Reading>,
  // How well runs repeat once drift is allowed for. It takes three to tell.
  pub readonly repeatability: Uncertainty?,
  // How well the operator says that they repeat.
  pub readonly repeat: Repeat,
}
  // The runs are in order of time.
  claim every later in 0..@runs.size {
    every earlier in 0..later { @runs[earlier].to < @runs[later].from }
  }

pub fn Baselines.of(results: Results, repeat: Repeat, quantity: Quantity = :force) -> Baselines {
  // Only the accepted baselines are read, so no other point can sway a comparison.
  claim result.repeatability == repeatability_of(result.runs) and result.repeat == repeat
  claim result.runs == results.points
    .filter(point => point.is_accepted_baseline())
    .filter_map(point => point.reading.of(quantity))

  accepted = results.points.filter(point => point.is_accepted_baseline())
  proof stay_in_order(accepted, quantity)
  runs = accepted.filter_map(point => point.reading.of(quantity))
  Baselines { runs, repeatability: repeatability_of(runs), repeat }
}

pub fn Baselines.drift_to(self, force: Force) -> Newtons? { force - (try @runs.first()).force }

// Returns none if there's no accepted baseline to compare with.
pub fn Baselines.compare(self, reading: Reading, better: Better) -> Comparison? {
  claim (result is none) == not @runs.any(run => is_before(run, reading) or is_before(reading, run))

  claim if result is some(found) {
    found.is_provisional
      == not (@runs.any(run => is_before(run, reading))
        and @runs.any(run => is_before(reading, run)))
  }

  claim if result is some(found) {
    (found.verdict == :undecided) == (-found.uncertainty <= found.gain <= found.uncertainty)
  }

  claim if result is some(found) {
    found.gain
      == if better == :more {
        reading.force - found.reference
      } else {
        found.reference - reading.force
      }
  }

  // A correction never goes beyond what the accepted baselines measured.
  claim if result is some(found) {
    @runs.any(run => run.force <= found.reference)
      and @runs.any(run => run.force >= found.reference)
  }

  // Between baselines, it's on the straight line from the nearest before to the nearest after.
  claim if result is some(found) {
    every earlier in @runs {
      every later in @runs {
        if is_nearest_before(earlier, reading, @runs) and is_nearest_after(later, reading, @runs) {
          is_on_line(found.reference, earlier, reading, later)
        }
      }
    }
  }

  // With baselines on just one side, it's the nearest as it is.
  claim if result is some(found) and found.is_provisional {
    every run in @runs {
      if is_nearest_before(run, reading, @runs) or is_nearest_after(run, reading, @runs) {
        found.reference == run.force
      }
    }
  }

  // The uncertainty combines the point's with the baselines', each by its weight in the correction.
  // It's never less than that, and rounding adds less than 0.04 N.
  claim if result is some(found) {
    every earlier in @runs {
      every later in @runs {
        if is_nearest_before(earlier, reading, @runs) and is_nearest_after(later, reading, @runs) {
          @covers_all_three(found.uncertainty.units, earlier, reading, later)
            and not @covers_all_three(found.uncertainty.units - 4, earlier, reading, later)
        }
      }
    }
  }

  claim if result is some(found) and found.is_provisional {
    every run in @runs {
      if is_nearest_before(run, reading, @runs) or is_nearest_after(run, reading, @runs) {
        covers(found.uncertainty.units, @doubt(reading), @doubt(run))
          and not covers(found.uncertainty.units - 1, @doubt(reading), @doubt(run))
      }
    }
  }

  // A change that the unchanged car shows from run to run is never called a gain or a loss.
  claim if result is some(found) and @repeatability is some(scatter) {
    if -scatter <= reading.force - found.reference <= scatter { found.verdict == :undecided }
  }

  // Nor is one that the operator knows runs to differ by, however few baselines there are.
  claim if result is some(found) and -@repeat <= found.gain <= @repeat {
    found.verdict == :undecided
  }

  // Drift is counted from the first accepted baseline.
  claim if result is some(found) { found.drift == found.reference - @runs[0].force }

  // A force that moved the wrong way is never called a gain, nor one that moved the right way a
  // loss, and neither is a change that the point's own uncertainty could explain.
  claim if result is some(found) and found.verdict != :undecided {
    if (found.verdict == :gain) == (better == :more) {
      reading.force - found.reference > reading.uncertainty
    } else {
      found.reference - reading.force > reading.uncertainty
    }
  }

  before = @runs.last_where(run => is_before(run, reading))
  after = @runs.first_where(run => is_before(reading, run))
  reference = match (before, after) {
    (some(earlier), some(later)) => @between(earlier, reading, later)
    (some(only), none) | (none, some(only)) => Reference {
      force: only.force,
      uncertainty: @uncertainty_of(only),
    }
    (none, none) => return none
  }

  gain = match better {
    :more => reading.force - reference.force
    :less => reference.force - reading.force
  }

  uncertainty = root_sum_square(@uncertainty_of(reading), reference.uncertainty)
  if before is some(earlier) and after is some(later) {
    proof rounding_is_upward_and_small(
      self, earlier, reading, later, reference.uncertainty.units, uncertainty.units,
    )
  }

  Comparison {
    reference: reference.force,
    drift: reference.force - @runs[0].force,
    gain,
    uncertainty,
    verdict: verdict_for(gain, uncertainty),
    is_provisional: before is none or after is none,
  }
}

spec fn is_nearest_before(run: Reading, reading: Reading, runs: [Reading]) -> Bool {
  run.to < reading.from and every other in runs { other.to >= reading.from or other.to <= run.to }
}

spec fn is_nearest_after(run: Reading, reading: Reading, runs: [Reading]) -> Bool {
  reading.to < run.from
    and every other in runs { other.from <= reading.to or other.from >= run.from }
}

// Twice the time of a reading's middle, in microseconds.
spec fn middle(reading: Reading) -> Int { reading.from.units + reading.to.units }

// Whether `force` is the line's value at the reading's middle, to the nearest 0.01 N.
spec fn is_on_line(force: Force, earlier: Reading, reading: Reading, later: Reading) -> Bool {
  elapsed = middle(reading) - middle(earlier)
  left = middle(later) - middle(reading)
  miss = force.units * (elapsed + left) - (earlier.force.units * left + later.force.units * elapsed)
  -(elapsed + left) <= 2 * miss <= elapsed + left
}

// The largest of a run's uncertainty, the baselines' repeatability and the operator's. This and the
// next two work in hundredths of a newton.
spec fn Baselines.doubt(self, run: Reading) -> Int {
  max(max(run.uncertainty.units, @repeatability?.units else 0), @repeat.units)
}

// Whether `total` is at least two independent uncertainties combined.
spec fn covers(total: Int, a: Int, b: Int) -> Bool { total >= 0 and total * total >= a * a + b * b }

// The same for a reading and the line between two baselines. Each term is multiplied by the time
// between those, so that nothing is rounded.
spec fn Baselines.covers_all_three(
  self,
  total: Int,
  earlier: Reading,
  reading: Reading,
  later: Reading,
) -> Bool {
  span = middle(later) - middle(earlier)
  own = @doubt(reading) * span
  first = @doubt(earlier) * (middle(later) - middle(reading))
  second = @doubt(later) * (middle(reading) - middle(earlier))
  total >= 0 and (total * span) * (total * span) >= own * own + first * first + second * second
}

fn is_before(earlier: Reading, later: Reading) -> Bool {
  claim result == (earlier.to < later.from)

  earlier.to < later.from
}

data Reference { force: Force, uncertainty: Newtons }

// No run is known better than the unchanged car repeats.
fn Baselines.uncertainty_of(self, reading: Reading) -> Uncertainty {
  floor = if @repeatability is some(scatter) { max(scatter, @repeat) } else { @repeat }
  max(reading.uncertainty, floor)
}

// Drift is taken to be steady from one baseline to the next.
fn Baselines.between(self, earlier: Reading, reading: Reading, later: Reading) -> Reference {
  require is_before(earlier, reading), is_before(reading, later)

  claim min(earlier.force, later.force) <= result.force <= max(earlier.force, later.force)
  claim is_on_line(result.force, earlier, reading, later)
  claim @is_line_uncertainty(result.uncertainty.units, earlier, reading, later)

  elapsed = separation(earlier, reading)
  span = separation(earlier, later)
  Reference {
    force: earlier.force + share(later.force - earlier.force, elapsed, span, :half_even),
    uncertainty: root_sum_square(
      share(@uncertainty_of(earlier), span - elapsed, span, :ceiling),
      share(@uncertainty_of(later), elapsed, span, :ceiling),
    ),
  }
}

// The time from one reading's middle to another's, in half microseconds.
fn separation(earlier: Reading, later: Reading) -> Int {
  (later.from + later.to - earlier.from - earlier.to).units
}

fn share(amount: Newtons, part: Int, whole: Int, rounding: Round) -> Newtons {
  require 0 < part < whole

  claim if rounding == :ceiling { result.units == (amount.units * part).ceil_div(whole) }

  amount.mul_div(part, whole, rounding) else panic("a share is no larger than the amount")
}

// Combines two independent uncertainties, rounding up.
fn root_sum_square(a: Newtons, b: Newtons) -> Newtons {
  claim result >= a
  claim is_least_cover(result.units, a.units, b.units)

  squares = a.units * a.units + b.units * b.units
  root = squares.isqrt()
  Newtons.units(if root * root == squares { root } else { root + 1 })
}

// Twice the standard deviation of a run, judged by how far each is from the line between its
// neighbors. Their scatter is in that distance too, which the divisor takes out.
fn repeatability_of(runs: [Reading]) -> Uncertainty? {
  claim (result is none) == (runs.size < 3)

  if runs.size < 3 { return none }
  var squares = 0.0
  for i in 1..runs.size - 1 {
    weight = F64(separation(runs[i - 1], runs[i])) / F64(separation(runs[i - 1], runs[i + 1]))
    expected = F64(runs[i - 1].force) * (1.0 - weight) + F64(runs[i + 1].force) * weight
    miss = F64(runs[i].force) - expected
    squares += miss * miss / (1.0 + weight * weight + (1.0 - weight) * (1.0 - weight))
  }

  scatter = Newtons.from_float(2.0 * (squares / F64(runs.size - 2)).sqrt(), :ceiling)
    else panic("the scatter of forces is finite")
  max(scatter, 0.01)
}
