import ./helpers { ripple }
import ./units { Seconds }

// Ten samples a second, starting at time 0. Each block's ripple adds up to zero.
fn hold_of(count: Size, speed: F64, force: fn(Int) -> F64) -> Hold {
  first = Sample { time: 0, speed, force: force(0), is_moving: false, position: "a" }
  var hold = Hold.new(first, Setup {})
  for i in 1..count {
    hold.add(Sample { ..first, time: Seconds.units(i * 100_000), force: force(i) + ripple(i) })
  }

  hold
}

test "a block is only averaged once a later sample has closed it" {
  expect not hold_of(5, 50.0, _ => 1500.0).has_lasted_a_block()
  expect hold_of(6, 50.0, _ => 1500.0).has_lasted_a_block()
  expect hold_of(105, 50.0, _ => 1500.0).progress.reading() is none
  expect hold_of(110, 50.0, i => if i < 105 { 1500.0 } else { 9999.0 }).progress.reading()
    == Reading { from: 0.5, to: 10.4, count: 100, force: 1500, uncertainty: 0.01 }
}

test "a force is scaled to the test speed" {
  expect hold_of(110, 51.0, _ => 1040.4).progress.reading()?.force == 1000
}

test "a long hold's reading keeps up with it" {
  expect hold_of(20_000, 50.0, _ => 1500.0).progress.reading() is some(reading)
    and reading.to > 1995
}
