// Compares a force or a drag with the accepted runs of the unchanged car, allowing for their drift.
part baselines_lemmas

import ./results { Point, Results }
import ./settling { Average, Reading }
import ./setup { Better, Repeat }
import ./units { Force, Newtons, Quantity, Time, Uncertainty }

// One quantity's average, and the time that it's of.
pub data Run { from: Time, to: Time, average: Average } where from < to

// Returns none if the quantity wasn't watched.
pub fn Run.of(reading: Reading, quantity: Quantity) -> Run? {
  claim result?.average == reading.average_of(quantity)
  claim if result is some(run) { run.from == reading.from and run.to == reading.to }

  Run { from: reading.from, to: reading.to, average: try reading.average_of(quantity) }
}

pub type Verdict = gain | loss | undecided

pub data Gain { amount: Newtons, uncertainty: Newtons, verdict: Verdict, is_provisional: Bool }

pub fn Gain.new(amount: Newtons, uncertainty: Newtons, is_provisional: Bool) -> Gain {
  verdict: Verdict = if amount > uncertainty {
    :gain
  } else if amount < -uncertainty {
    :loss
  } else {
    :undecided
  }

  Gain { amount, uncertainty, verdict, is_provisional }
}

pub fn Gain.correction(self) -> Str {
  if @is_provisional { "provisional" } else { "bracketed" }
}

pub data Comparison {
  // What the unchanged car would have read at the same time.
  reference: Force,
  // How far that is from the first accepted baseline.
  drift: Newtons,
  gain: Gain,
}

pub type Baselines {
  pub readonly runs: List<Run>,
  // How well runs repeat once drift is allowed for. It takes three to tell.
  pub readonly repeatability: Uncertainty?,
  // How well the operator says that they repeat.
  pub readonly repeat: Repeat,
}
  // The runs are in order of time.
  claim every later in 0..@runs.size {
    every earlier in 0..later { @runs[earlier].to < @runs[later].from }
  }

pub fn Baselines.of(results: Results, repeat: Repeat, quantity: Quantity) -> Baselines {
  // Only the accepted baselines are read, so no other point can sway a comparison.
  claim result.repeatability == repeatability_of(result.runs) and result.repeat == repeat
  claim result.runs == results.points
    .filter(point => point.is_accepted_baseline())
    .filter_map(point => Run.of(point.reading, quantity))

  accepted = results.points.filter(point => point.is_accepted_baseline())
  proof stay_in_order(accepted, quantity)
  runs = accepted.filter_map(point => Run.of(point.reading, quantity))
  Baselines { runs, repeatability: repeatability_of(runs), repeat }
}

pub fn Baselines.drift_to(self, value: Force) -> Newtons? {
  value - (try @runs.first()).average.value
}

// Returns none if there's no accepted baseline to compare with.
pub fn Baselines.compare(self, tested: Run, better: Better) -> Comparison? {
  claim (result is none) == not @runs.any(run => is_before(run, tested) or is_before(tested, run))

  claim if result is some(found) {
    found.gain.is_provisional
      == not (@runs.any(run => is_before(run, tested)) and @runs.any(run => is_before(tested, run)))
  }

  claim if result is some(found) {
    (found.gain.verdict == :undecided)
      == (-found.gain.uncertainty <= found.gain.amount <= found.gain.uncertainty)
  }

  claim if result is some(found) {
    found.gain.amount
      == if better == :more {
        tested.average.value - found.reference
      } else {
        found.reference - tested.average.value
      }
  }

  // A correction never goes beyond what the accepted baselines measured.
  claim if result is some(found) {
    @runs.any(run => run.average.value <= found.reference)
      and @runs.any(run => run.average.value >= found.reference)
  }

  // Between baselines, it's on the straight line from the nearest before to the nearest after.
  claim if result is some(found) {
    every earlier in @runs {
      every later in @runs {
        if is_nearest_before(earlier, tested, @runs) and is_nearest_after(later, tested, @runs) {
          is_on_line(found.reference, earlier, tested, later)
        }
      }
    }
  }

  // With baselines on just one side, it's the nearest as it is.
  claim if result is some(found) and found.gain.is_provisional {
    every run in @runs {
      if is_nearest_before(run, tested, @runs) or is_nearest_after(run, tested, @runs) {
        found.reference == run.average.value
      }
    }
  }

  // The uncertainty combines the point's with the baselines', each by its weight in the correction.
  // It's never less than that, and rounding adds less than 0.04 N.
  claim if result is some(found) {
    every earlier in @runs {
      every later in @runs {
        if is_nearest_before(earlier, tested, @runs) and is_nearest_after(later, tested, @runs) {
          @covers_all_three(found.gain.uncertainty.units, earlier, tested, later)
            and not @covers_all_three(found.gain.uncertainty.units - 4, earlier, tested, later)
        }
      }
    }
  }

  claim if result is some(found) and found.gain.is_provisional {
    every run in @runs {
      if is_nearest_before(run, tested, @runs) or is_nearest_after(run, tested, @runs) {
        covers(found.gain.uncertainty.units, @doubt(tested), @doubt(run))
          and not covers(found.gain.uncertainty.units - 1, @doubt(tested), @doubt(run))
      }
    }
  }

  // A change that the unchanged car shows from run to run is never called a gain or a loss.
  claim if result is some(found) and @repeatability is some(scatter) {
    if -scatter <= tested.average.value - found.reference <= scatter {
      found.gain.verdict == :undecided
    }
  }

  // Nor is one that the operator knows runs to differ by, however few baselines there are.
  claim if result is some(found) and -@repeat <= found.gain.amount <= @repeat {
    found.gain.verdict == :undecided
  }

  // Drift is counted from the first accepted baseline.
  claim if result is some(found) { found.drift == found.reference - @runs[0].average.value }

  // A value that moved the wrong way is never called a gain, nor one that moved the right way a
  // loss, and neither is a change that the point's own uncertainty could explain.
  claim if result is some(found) and found.gain.verdict != :undecided {
    if (found.gain.verdict == :gain) == (better == :more) {
      tested.average.value - found.reference > tested.average.uncertainty
    } else {
      found.reference - tested.average.value > tested.average.uncertainty
    }
  }

  before = @runs.last_where(run => is_before(run, tested))
  after = @runs.first_where(run => is_before(tested, run))
  reference = match (before, after) {
    (some(earlier), some(later)) => @between(earlier, tested, later)
    (some(only), none) | (none, some(only)) => Reference {
      value: only.average.value,
      uncertainty: @uncertainty_of(only),
    }
    (none, none) => return none
  }

  amount = match better {
    :more => tested.average.value - reference.value
    :less => reference.value - tested.average.value
  }

  uncertainty = root_sum_square(@uncertainty_of(tested), reference.uncertainty)
  if before is some(earlier) and after is some(later) {
    proof rounding_is_upward_and_small(
      self, earlier, tested, later, reference.uncertainty.units, uncertainty.units,
    )
  }

  Comparison {
    reference: reference.value,
    drift: reference.value - @runs[0].average.value,
    gain: Gain.new(amount, uncertainty, is_provisional: before is none or after is none),
  }
}

spec fn is_nearest_before(run: Run, tested: Run, runs: [Run]) -> Bool {
  run.to < tested.from and every other in runs { other.to >= tested.from or other.to <= run.to }
}

spec fn is_nearest_after(run: Run, tested: Run, runs: [Run]) -> Bool {
  tested.to < run.from and every other in runs { other.from <= tested.to or other.from >= run.from }
}

// Twice the time of a run's middle, in microseconds.
spec fn middle(run: Run) -> Int { run.from.units + run.to.units }

// Whether `value` is on the line at the tested run's middle, to the nearest 0.01 N.
spec fn is_on_line(value: Force, earlier: Run, tested: Run, later: Run) -> Bool {
  elapsed = middle(tested) - middle(earlier)
  left = middle(later) - middle(tested)
  miss = value.units * (elapsed + left)
    - (earlier.average.value.units * left + later.average.value.units * elapsed)
  -(elapsed + left) <= 2 * miss <= elapsed + left
}

// The largest of a run's uncertainty, the baselines' repeatability and the operator's. This and the
// next two work in hundredths of a newton.
spec fn Baselines.doubt(self, run: Run) -> Int {
  max(max(run.average.uncertainty.units, @repeatability?.units else 0), @repeat.units)
}

// Whether `total` is at least two independent uncertainties combined.
spec fn covers(total: Int, a: Int, b: Int) -> Bool { total >= 0 and total * total >= a * a + b * b }

// The same for a run and the line between two baselines. Each term is multiplied by the time
// between those, so that nothing is rounded.
spec fn Baselines.covers_all_three(
  self,
  total: Int,
  earlier: Run,
  tested: Run,
  later: Run,
) -> Bool {
  span = middle(later) - middle(earlier)
  own = @doubt(tested) * span
  first = @doubt(earlier) * (middle(later) - middle(tested))
  second = @doubt(later) * (middle(tested) - middle(earlier))
  total >= 0 and (total * span) * (total * span) >= own * own + first * first + second * second
}

fn is_before(earlier: Run, later: Run) -> Bool {
  claim result == (earlier.to < later.from)

  earlier.to < later.from
}

data Reference { value: Force, uncertainty: Newtons }

// No run is known better than the unchanged car repeats.
fn Baselines.uncertainty_of(self, run: Run) -> Uncertainty {
  floor = if @repeatability is some(scatter) { max(scatter, @repeat) } else { @repeat }
  max(run.average.uncertainty, floor)
}

// Drift is taken to be steady from one baseline to the next.
fn Baselines.between(self, earlier: Run, tested: Run, later: Run) -> Reference {
  require is_before(earlier, tested), is_before(tested, later)

  claim min(earlier.average.value, later.average.value)
    <= result.value
    <= max(earlier.average.value, later.average.value)
  claim is_on_line(result.value, earlier, tested, later)
  claim @is_line_uncertainty(result.uncertainty.units, earlier, tested, later)

  elapsed = separation(earlier, tested)
  span = separation(earlier, later)
  Reference {
    value: earlier.average.value
      + share(later.average.value - earlier.average.value, elapsed, span, :half_even),
    uncertainty: root_sum_square(
      share(@uncertainty_of(earlier), span - elapsed, span, :ceiling),
      share(@uncertainty_of(later), elapsed, span, :ceiling),
    ),
  }
}

// The time from one run's middle to another's, in half microseconds.
fn separation(earlier: Run, later: Run) -> Int {
  (later.from + later.to - earlier.from - earlier.to).units
}

fn share(amount: Newtons, part: Int, whole: Int, rounding: Round) -> Newtons {
  require 0 < part < whole

  claim if rounding == :ceiling { result.units == (amount.units * part).ceil_div(whole) }

  amount.mul_div(part, whole, rounding) else panic("a share is no larger than the amount")
}

// Combines two independent uncertainties, rounding up.
fn root_sum_square(a: Newtons, b: Newtons) -> Newtons {
  claim result >= a
  claim is_least_cover(result.units, a.units, b.units)

  squares = a.units * a.units + b.units * b.units
  root = squares.isqrt()
  Newtons.units(if root * root == squares { root } else { root + 1 })
}

// Twice the standard deviation of a run, judged by how far each is from the line between its
// neighbors. Their scatter is in that distance too, which the divisor takes out.
fn repeatability_of(runs: [Run]) -> Uncertainty? {
  claim (result is none) == (runs.size < 3)

  if runs.size < 3 { return none }
  var squares = 0.0
  for i in 1..runs.size - 1 {
    weight = F64(separation(runs[i - 1], runs[i])) / F64(separation(runs[i - 1], runs[i + 1]))
    expected =
      F64(runs[i - 1].average.value) * (1.0 - weight) + F64(runs[i + 1].average.value) * weight
    miss = F64(runs[i].average.value) - expected
    squares += miss * miss / (1.0 + weight * weight + (1.0 - weight) * (1.0 - weight))
  }

  scatter = Newtons.from_float(2.0 * (squares / F64(runs.size - 2)).sqrt(), :ceiling)
    else panic("the scatter of forces is finite")
  max(scatter, 0.01)
}
