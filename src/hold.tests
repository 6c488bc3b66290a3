import ./helpers { about, shaped, steady }
import ./settling { Average }

fn hold_of(samples: [Sample]) -> Hold {
  var hold = Hold.new(samples[0], Setup {})
  for sample in samples[1..] { hold.add(sample) }
  hold
}

test "a block is only averaged once a later sample has closed it" {
  samples = shaped(0, 11, "wing", t => about(if t < 10.5 { 1500.0 } else { 9999.0 }, t))
  expect not hold_of(samples[..10]).has_lasted_a_block()
  expect hold_of(samples[..11]).has_lasted_a_block()
  expect hold_of(samples[..210]).progress.reading() is none
  expect hold_of(samples).progress.reading() == Reading {
    from: 0.5,
    to: 10.45,
    count: 200,
    force: Average { value: 1500, uncertainty: 0.01 },
  }
}

test "a force is scaled to the test speed" {
  fast = steady(0, 11, "wing", 1040.4).map(sample => Sample { ..sample, speed: 51.0 })
  expect hold_of(fast).progress.reading()?.force.value == 1000
}

test "a long hold's reading keeps up with it" {
  expect hold_of(steady(0, 2000)).progress.reading() is some(reading) and reading.to > 1995
}
