// Decides what's shown and saved for a point, beyond its own averages. A baseline has its drift,
// and any other point has its comparisons with the baselines, and their net.
import ./baselines { Baselines, Comparison, Gain, Run }
import ./results { Point, Results }
import ./settling { Reading }
import ./setup { Exchange, Setup }
import ./units { Newtons, Quantity }

pub type Outcome = baseline(Drifts) | change(Comparisons)

// In these two, each is none without an accepted baseline. The drag also needs drag on, and the net
// an exchange.
pub data Drifts { force: Newtons?, drag: Newtons? }
pub data Comparisons { force: Comparison?, drag: Comparison?, net: Gain? }

// A baseline's own drift, or the drift that another point was corrected for.
pub fn Outcome.drift_of(self, quantity: Quantity) -> Newtons? {
  :baseline(drifts) = self else return @comparison_of(quantity)?.drift
  match quantity {
    :force => drifts.force
    :drag => drifts.drag
  }
}

pub fn Outcome.comparison_of(self, quantity: Quantity) -> Comparison? {
  :change(found) = self else return none
  match quantity {
    :force => found.force
    :drag => found.drag
  }
}

pub fn Outcome.net(self) -> Gain? {
  if self is :change(found) { found.net } else { none }
}

// The accepted baselines, for each quantity.
pub data Comparer { force: Baselines, drag: Baselines }

pub fn Comparer.of(results: Results, setup: Setup) -> Comparer {
  claim result.force == Baselines.of(results, setup.force.repeat, :force)
  claim if setup.drag is some(drag) { result.drag == Baselines.of(results, drag.repeat, :drag) }

  Comparer {
    force: Baselines.of(results, setup.force.repeat, :force),
    drag: Baselines.of(results, setup.drag?.repeat else 0, :drag),
  }
}

pub fn Comparer.baselines_of(self, quantity: Quantity) -> read Baselines {
  match quantity {
    :force => @force
    :drag => @drag
  }
}

pub fn Comparer.outcome_of(self, point: Point, setup: Setup) -> Outcome {
  claim match result {
    :baseline(_) => point.is_baseline
    :change(found) => not point.is_baseline and found == @compare(point.reading, setup)
  }

  if not point.is_baseline { return :change(@compare(point.reading, setup)) }
  :baseline(Drifts {
    force: @drift_in(:force, point.reading),
    drag: @drift_in(:drag, point.reading),
  })
}

fn Comparer.drift_in(self, quantity: Quantity, reading: Reading) -> Newtons? {
  @baselines_of(quantity).drift_to((try reading.average_of(quantity)).value)
}

pub fn Comparer.compare(self, reading: Reading, setup: Setup) -> Comparisons {
  claim Run.of(reading, :force) is some(force)
    and result.force == @force.compare(force, setup.better)
  claim if Run.of(reading, :drag) is some(drag) {
    result.drag == @drag.compare(drag, :less)
  } else {
    result.drag is none
  }

  claim if result.force is some(force)
      and result.drag is some(drag)
      and setup.exchange is some(exchange) {
    result.net == net_gain(force.gain, drag.gain, exchange)
  } else {
    result.net is none
  }

  // More drag is never called a gain, nor less a loss, whichever way the force is better.
  claim if result.drag is some(found) and found.gain.verdict != :undecided {
    reading.drag is some(drag)
      and if found.gain.verdict == :gain {
        drag.value < found.reference
      } else {
        drag.value > found.reference
      }
  }

  force = @compare_in(:force, reading, setup)
  drag = @compare_in(:drag, reading, setup)
  net = match (force, drag, setup.exchange) {
    (some(of_force), some(of_drag), some(exchange)) =>
      some(net_gain(of_force.gain, of_drag.gain, exchange))
    else => none
  }

  Comparisons { force, drag, net }
}

fn Comparer.compare_in(self, quantity: Quantity, reading: Reading, setup: Setup) -> Comparison? {
  @baselines_of(quantity).compare(try Run.of(reading, quantity), setup.better_of(quantity))
}

// The same gusts move both, so their uncertainties simply add up.
fn net_gain(force: Gain, drag: Gain, exchange: Exchange) -> Gain {
  // These two are in ten-thousandths of a newton.
  claim -50
    <= result.amount.units * 100 - (force.amount.units * 100 + exchange.units * drag.amount.units)
    <= 50
  claim 0
    <= result.uncertainty.units * 100
      - (force.uncertainty.units * 100 + exchange.units * drag.uncertainty.units)
    < 100

  claim (result.verdict == :gain) == (result.amount > result.uncertainty)
  claim (result.verdict == :undecided)
    == (-result.uncertainty <= result.amount <= result.uncertainty)
  claim result.is_provisional == (force.is_provisional or drag.is_provisional)

  // A part is never said to pay unless its force or its drag is a gain by itself, nor to cost
  // unless one of them is a loss.
  claim if force.amount <= force.uncertainty and drag.amount <= drag.uncertainty {
    result.verdict != :gain
  }

  claim if force.amount >= -force.uncertainty and drag.amount >= -drag.uncertainty {
    result.verdict != :loss
  }

  amount = weighted_sum(force.amount, drag.amount, exchange, :half_even)
  uncertainty = weighted_sum(force.uncertainty, drag.uncertainty, exchange, :ceiling)
  Gain.new(amount, uncertainty, is_provisional: force.is_provisional or drag.is_provisional)
}

// It's worked out at a hundred times its size, so that it's rounded only once.
fn weighted_sum(force: Newtons, drag: Newtons, exchange: Exchange, rounding: Round) -> Newtons {
  (force * 100 + drag * exchange.units).div(100, rounding)
}
