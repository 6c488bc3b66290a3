// The quantities that results are kept in. They're exact decimals, so what's compared is just what
// the screen and the results table show.

pub type Newtons = Decimal(2)
pub type Seconds = Decimal(6)

// A time on the log's own clock. The range leaves room for Unix time.
pub type Time = Seconds where -10_000_000_000 <= it <= 10_000_000_000

pub fn short_seconds(time: Seconds) -> Text { time.text().without_trailing_zeros() }

// What the balance measures.
pub type Quantity = force | drag

// An average force or drag, scaled to the test speed.
pub type Force = Newtons where -2_000_000 <= it <= 2_000_000

// Half the width of a 95% interval. It's rounded up, and is never zero.
pub type Uncertainty = Newtons where 0.01 <= it <= 10_000_000
