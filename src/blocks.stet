// Puts samples into blocks. A hold does that as they arrive, and a restart does it again.
import ./samples { Sample }
import ./setup { Setup }
import ./units { Quantity, Seconds, Time }

// What a block takes from a sample, scaled to the test speed.
pub data Scaled { time: Time, force: F64, drag: F64 }

pub fn Scaled.of(sample: Sample, setup: Setup) -> Scaled {
  Scaled {
    time: sample.time,
    force: setup.scaled(sample, :force),
    drag: setup.scaled(sample, :drag),
  }
}

// Consecutive samples. `from` and `to` are the times of the first and the last.
pub data Block { from: Time, to: Time, count: Size, force_total: F64, drag_total: F64 = 0.0 }
  where count >= 1

pub fn Block.total_of(self, quantity: Quantity) -> F64 {
  match quantity {
    :force => @force_total
    :drag => @drag_total
  }
}

pub fn Block.new(first: Scaled) -> Block {
  Block {
    from: first.time,
    to: first.time,
    count: 1,
    force_total: first.force,
    drag_total: first.drag,
  }
}

// A sample that comes `length` or more after the block's first begins the next block, in this one's
// place. The block that it has closed is then returned.
pub fn Block.add(edit self, sample: Scaled, length: Seconds) -> Block? {
  if sample.time - @from >= length { return replace(edit self, Block.new(sample)) }
  @to = sample.time
  @count += 1
  @force_total += sample.force
  @drag_total += sample.drag
  none
}

// The last block is included, however short it is.
pub fn blocks_of(samples: [Scaled], length: Seconds) -> List<Block> {
  first = samples.first() else return []
  var blocks = List<Block>(), open = Block.new(first)
  for sample in samples[1..] {
    if open.add(sample, length) is some(closed) { blocks.push(closed) }
  }

  blocks.push(open)
  blocks
}
