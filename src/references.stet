// Compares a reading's force and its drag with the baselines, and weighs one gain against the
// other.
import ./baselines { Baselines, Comparison, Gain, Run }
import ./results { Results }
import ./settling { Reading }
import ./setup { Exchange, Setup }
import ./units { Newtons, Quantity }

// Each is none without an accepted baseline. The drag also needs drag on, and the net an exchange.
pub data Outcome { force: Comparison? = none, drag: Comparison? = none, net: Gain? = none }

pub data References { force: Baselines, drag: Baselines }

pub fn References.of(results: Results, setup: Setup) -> References {
  claim result.force == Baselines.of(results, setup.force.repeat, :force)
  claim if setup.drag is some(drag) { result.drag == Baselines.of(results, drag.repeat, :drag) }

  References {
    force: Baselines.of(results, setup.force.repeat, :force),
    drag: Baselines.of(results, setup.drag?.repeat else 0, :drag),
  }
}

pub fn References.compare(self, reading: Reading, setup: Setup) -> Outcome {
  claim Run.of(reading, :force) is some(force)
    and result.force == @force.compare(force, setup.better)
  claim if Run.of(reading, :drag) is some(drag) {
    result.drag == @drag.compare(drag, :less)
  } else {
    result.drag is none
  }

  claim if result.force is some(force)
      and result.drag is some(drag)
      and setup.exchange is some(exchange) {
    result.net == net_gain(force.gain, drag.gain, exchange)
  } else {
    result.net is none
  }

  // More drag is never called a gain, nor less a loss, whichever way the force is better.
  claim if result.drag is some(found) and found.gain.verdict != :undecided {
    reading.drag is some(drag)
      and if found.gain.verdict == :gain {
        drag.value < found.reference
      } else {
        drag.value > found.reference
      }
  }

  force = @compare_in(:force, reading, setup)
  drag = @compare_in(:drag, reading, setup)
  net = match (force, drag, setup.exchange) {
    (some(of_force), some(of_drag), some(exchange)) =>
      some(net_gain(of_force.gain, of_drag.gain, exchange))
    else => none
  }

  Outcome { force, drag, net }
}

pub fn References.baselines_of(self, quantity: Quantity) -> read Baselines {
  match quantity {
    :force => @force
    :drag => @drag
  }
}

fn References.compare_in(self, quantity: Quantity, reading: Reading, setup: Setup) -> Comparison? {
  @baselines_of(quantity).compare(try Run.of(reading, quantity), setup.better_of(quantity))
}

// The same gusts move both, so their uncertainties simply add up.
fn net_gain(force: Gain, drag: Gain, exchange: Exchange) -> Gain {
  // These two are in ten-thousandths of a newton.
  claim -50
    <= result.amount.units * 100 - (force.amount.units * 100 + exchange.units * drag.amount.units)
    <= 50
  claim 0
    <= result.uncertainty.units * 100
      - (force.uncertainty.units * 100 + exchange.units * drag.uncertainty.units)
    < 100

  claim (result.verdict == :gain) == (result.amount > result.uncertainty)
  claim (result.verdict == :undecided)
    == (-result.uncertainty <= result.amount <= result.uncertainty)
  claim result.is_provisional == (force.is_provisional or drag.is_provisional)

  // A part is never said to pay unless its force or its drag is a gain by itself, nor to cost
  // unless one of them is a loss.
  claim if force.amount <= force.uncertainty and drag.amount <= drag.uncertainty {
    result.verdict != :gain
  }

  claim if force.amount >= -force.uncertainty and drag.amount >= -drag.uncertainty {
    result.verdict != :loss
  }

  amount = weighted_sum(force.amount, drag.amount, exchange, :half_even)
  uncertainty = weighted_sum(force.uncertainty, drag.uncertainty, exchange, :ceiling)
  Gain.new(amount, uncertainty, is_provisional: force.is_provisional or drag.is_provisional)
}

// It's worked out at a hundred times its size, so that it's rounded only once.
fn weighted_sum(force: Newtons, drag: Newtons, exchange: Exchange, rounding: Round) -> Newtons {
  (force * 100 + drag * exchange.units).div(100, rounding)
}
