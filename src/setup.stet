// The conditions of a test, which stay the same from its first point to its last.
import ./samples { Sample }
import ./units { Newtons, Quantity, Seconds, Uncertainty }

// How far the air may be from the test speed, as a share of it.
const speed_tolerance = 0.05

pub type Speed = F64 where 1.0 <= it <= 1000.0, "must be from 1 to 1000 m/s"
pub type BlockLength = Seconds where 0.001 <= it <= 3600, "must be from 0.001 to 3600 seconds"
pub type Wait = Seconds where it >= 0, "can't be negative"

// It stands in for a run's uncertainty, so it has the same upper limit.
pub type Repeat = Newtons where 0 <= it <= 10_000_000, "must be from 0 to 10,000,000 newtons"

// Which way the force has to change to count as a gain.
pub type Better = more | less

// How many newtons of force a newton of drag costs.
pub type Exchange = Decimal(2) where 0.01 <= it <= 1000, "must be from 0.01 to 1000"

// What the operator gives for the force, and likewise for the drag.
pub data Precision {
  // The uncertainty at which to move on.
  target: Uncertainty = 0.5,
  // How well runs are known to repeat, as a 95% interval.
  repeat: Repeat = 0,
}

pub data Setup {
  speed: Speed = 50.0,
  block: BlockLength = 0.5,
  better: Better = :more,
  // How much of each hold's opening is left out, before the rest is judged.
  settle: Wait = 0,
  force: Precision = Precision {},
  // It's none unless drag is watched along with the force.
  drag: Precision? = none,
  // It's none unless a net is wanted.
  exchange: Exchange? = none,
} where exchange is none or drag is not none

// Returns none if the quantity isn't watched.
pub fn Setup.precision_of(self, quantity: Quantity) -> Precision? {
  match quantity {
    :force => @force
    :drag => @drag
  }
}

pub fn Setup.watches(self, quantity: Quantity) -> Bool { @precision_of(quantity) is not none }

pub fn Setup.better_of(self, quantity: Quantity) -> Better {
  match quantity {
    :force => @better
    :drag => :less
  }
}

pub fn Setup.is_at_speed(self, sample: Sample) -> Bool {
  // The limit is 5% either way, give or take a float's rounding.
  claim if result { @speed * 0.94999 <= sample.speed <= @speed * 1.05001 }
  claim if @speed * 0.95001 <= sample.speed <= @speed * 1.04999 { result }

  (sample.speed - @speed).abs() <= @speed * speed_tolerance
}

// The value that the sample would have shown at exactly the test speed. An aerodynamic force goes
// with the square of the speed, so a fan that's 0.1% fast would otherwise pass for a 0.2% gain.
pub fn Setup.scaled(self, sample: Sample, quantity: Quantity) -> F64 {
  sample.value_of(quantity) * (@speed / sample.speed).powi(2)
}
