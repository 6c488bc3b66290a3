// The quantities that results are kept in. They're exact decimals, so what's compared is just what
// the screen and the results table show.

pub type Newtons = Decimal(2)
pub type Seconds = Decimal(6)

// A time on the log's own clock. The range leaves room for Unix time.
pub type Time = Seconds where -10_000_000_000 <= it <= 10_000_000_000

pub fn short_seconds(time: Seconds) -> Text { time.text().without_trailing_zeros() }
