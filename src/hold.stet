// One stay of the model in one position, as blocks of samples.
//
// The fields are private, so `new` and `add` are the only ways into an average. Every caller has to
// prove that the model was still, that nothing came between a sample and the one before, and that
// the balance wasn't stuck.
import ./blocks { Block, Scaled }
import ./samples { Sample }
import ./settling { Progress, Reading }
import ./setup { Setup }
import ./units { Quantity, Seconds, Time }

// A force or drag that keeps exactly one value for this many blocks' time is stuck.
const blocks_to_stick = 10

// Whether the model stayed in one position throughout, at the test speed and with no gap.
pub spec fn is_steady(samples: [Sample], setup: Setup) -> Bool {
  every sample in samples { is_usable(sample, setup) }
    and every i in 1..samples.size { carries_on(samples[i - 1], samples[i], setup) }
}

pub spec fn is_usable(sample: Sample, setup: Setup) -> Bool {
  not sample.is_moving and setup.is_at_speed(sample)
}

pub spec fn carries_on(previous: Sample, next: Sample, setup: Setup) -> Bool {
  next.position == previous.position and 0 <= next.time - previous.time <= setup.block
}

// Whether nothing that's watched, as logged, ever kept one value for ten blocks' time.
pub spec fn never_froze(samples: [Sample], setup: Setup) -> Bool {
  kept_changing(:force, samples, setup)
    and if setup.drag is not none { kept_changing(:drag, samples, setup) }
}

spec fn kept_changing(quantity: Quantity, samples: [Sample], setup: Setup) -> Bool {
  every last in 0..samples.size {
    every first in 0..last {
      if samples[last].time - samples[first].time >= setup.block * 10 {
        any i in first..last {
          samples[i].value_of(quantity) != samples[i + 1].value_of(quantity)
        }
      }
    }
  }
}

// Whether `next` completes ten blocks' time in which the quantity has had just its value.
pub spec fn freezes_at(quantity: Quantity, next: Sample, samples: [Sample], setup: Setup) -> Bool {
  (quantity == :force or setup.drag is not none) and any first in 0..samples.size {
    next.time - samples[first].time >= setup.block * 10 and every i in first..samples.size {
      samples[i].value_of(quantity) == next.value_of(quantity)
    }
  }
}

// Whether the reading is of just the samples in its time, leaves out the wait and at least a
// block's length after it, and spans 20 blocks or more.
pub spec fn is_drawn_from(reading: Reading, samples: [Sample], setup: Setup) -> Bool {
  samples.size > 0
    and reading.from - samples[0].time >= setup.settle + setup.block
    and reading.to - reading.from >= setup.block * 19
    and reading.to < samples[samples.size - 1].time
    and reading.count == samples.count(sample => reading.from <= sample.time <= reading.to)
}

// The latest value as it was logged, and when that was first seen. Scaling would hide a freeze.
data Level { value: F64, since: Time }

fn Level.follow(edit self, value: F64, time: Time) {
  if value != @value { @since = time }
  @value = value
}

// Whether the quantity has had its latest value since the level's time, and had another just
// before.
spec fn is_level_of(quantity: Quantity, level: Level, samples: [Sample]) -> Bool {
  samples.size > 0
    and identical(level.value, samples[samples.size - 1].value_of(quantity))
    and any first in 0..samples.size {
      samples[first].time == level.since
        and (first == 0
          or samples[first - 1].value_of(quantity) != samples[first].value_of(quantity))
        and every i in first..samples.size { samples[i].time >= level.since }
        and every i in first + 1..samples.size {
          samples[i - 1].value_of(quantity) == samples[i].value_of(quantity)
        }
    }
}

// The open block is never averaged, so a hold loses its last instants when it ends. During the
// wait, it has just the latest sample.
pub type Hold {
  pub readonly setup: Setup,
  pub readonly position: Text,
  pub readonly start: Time,
  pub readonly progress: Progress,
  // Every sample that has been added.
  pub readonly samples: ProofOnly<List<Sample>>,
  closed: List<Block> = [],
  open: Block,
  force: Level,
  drag: Level,
}
  claim @samples.size > 0 and @samples[0].time == @start and is_steady(@samples, @setup)
  claim every sample in @samples { sample.position == @position }
  claim never_froze(@samples, @setup)
  claim if @progress is :settled(reading) { is_drawn_from(reading, @samples, @setup) }
  claim is_level_of(:force, @force, @samples) and is_level_of(:drag, @drag, @samples)

  // The open block has the latest samples, and they're all after the closed blocks.
  claim @open.from <= @open.to and @open.to - @open.from < @setup.block
  claim @samples.last()?.time == @open.to and every sample in @samples { sample.time <= @open.to }
  claim if @closed.last() is some(last) {
    last.to < @open.from
      and every sample in @samples { sample.time <= last.to or sample.time >= @open.from }
  }

  // Blocks begin after the wait, and at least a block's length apart.
  claim if @open.from - @start < @setup.settle {
    @closed.size == 0 and @open.from == @open.to
  } else {
    @open.from.units >= @start.units + @setup.settle.units + @closed.size * @setup.block.units
  }

  claim every i, block in @closed {
    block.from.units >= @start.units + @setup.settle.units + i * @setup.block.units
      and @open.from.units >= block.from.units + (@closed.size - i) * @setup.block.units
  }

  // Each sample after the wait is counted once.
  claim if @open.from - @start >= @setup.settle { @open.count == count_from(@open.from, @samples) }
  claim every i in 0..@closed.size {
    @closed[i..].sum(block => block.count) + @open.count == count_from(@closed[i].from, @samples)
  }

  // A block's force and drag are both added up over just the samples in its time.
  claim every block in @closed {
    block.to < @open.from and has_totals_of(block, @samples, @setup)
  }
  claim if @open.from - @start >= @setup.settle { has_totals_of(@open, @samples, @setup) }

spec fn has_totals_of(block: Block, samples: [Sample], setup: Setup) -> Bool {
  identical(total_between(block.from, block.to, :force, samples, setup), some(block.force_total))
    and identical(
      total_between(block.from, block.to, :drag, samples, setup),
      some(block.drag_total),
    )
}

// It's none if there's no sample in that time.
spec fn total_between(
  from: Time,
  to: Time,
  quantity: Quantity,
  samples: [Sample],
  setup: Setup,
) -> F64? {
  claim if every sample in samples { sample.time < from } { result is none }

  last = samples.last() else return none
  before = total_between(from, to, quantity, samples[..samples.size - 1], setup)
  if last.time < from or last.time > to { return before }
  value = setup.scaled(last, quantity)
  if before is some(total) { total + value } else { value }
}

proof fn later_end_adds_nothing(
  block: Block,
  to: Time,
  quantity: Quantity,
  samples: [Sample],
  setup: Setup,
) {
  require block.to <= to, every sample in samples { sample.time <= block.to }

  claim identical(
    total_between(block.from, to, quantity, samples, setup),
    total_between(block.from, block.to, quantity, samples, setup),
  )

  if samples.size > 0 {
    later_end_adds_nothing(block, to, quantity, samples[..samples.size - 1], setup)
  }
}

spec fn count_from(time: Time, samples: [Sample]) -> Int {
  samples.count(sample => sample.time >= time)
}

pub fn Hold.new(first: Sample, setup: Setup) -> Hold {
  proved require is_usable(first, setup)

  claim identical(result.samples, [first]) and identical(result.setup, setup)
  claim result.progress is :unsettled(_)

  Hold {
    setup,
    position: first.position,
    start: first.time,
    progress: :unsettled(if setup.drag is none { :force } else { :both }),
    samples: proof_only([first]),
    open: Block.new(Scaled.of(first, setup)),
    force: Level { value: first.force, since: first.time },
    drag: Level { value: first.drag, since: first.time },
  }
}

pub fn Hold.add(edit self, sample: Sample) {
  proved require is_usable(sample, @setup)
  proved require carries_on(@samples[@samples.size - 1], sample, @setup)
  proved require not @is_stuck_at(sample, :force) and not @is_stuck_at(sample, :drag)

  claim identical(@samples, old @samples + [sample]) and identical(@setup, old @setup)

  proof later_end_adds_nothing(@open, sample.time, :force, @samples, @setup)
  proof later_end_adds_nothing(@open, sample.time, :drag, @samples, @setup)
  @samples = proof_only(@samples + [sample])
  @force.follow(sample.force, sample.time)
  @drag.follow(sample.drag, sample.time)
  scaled = Scaled.of(sample, @setup)
  if @open.from - @start < @setup.settle {
    @open = Block.new(scaled)
  } else if @open.add(scaled, @setup.block) is some(closed) {
    @closed.push(closed)
    if is_time_to_judge(@closed.size) { @progress = @fresh_progress() }
  }
}

pub fn Hold.is_stuck_at(self, next: Sample, quantity: Quantity) -> Bool {
  claim result == freezes_at(quantity, next, @samples, @setup)

  level = if quantity is :force { @force } else { @drag }
  @setup.watches(quantity)
    and next.value_of(quantity) == level.value
    and next.time - level.since >= @setup.block * blocks_to_stick
}

// A long hold's `progress` lags behind this. So use this when a hold ends, or a restart would take
// the blocks since then for another hold.
pub fn Hold.fresh_progress(self) -> Progress {
  claim if result is :settled(reading) { is_drawn_from(reading, @samples, @setup) }

  // What's left over is too short to fill a block.
  claim if result is :settled(reading) {
    every sample in @samples {
      sample.time <= reading.to or @samples[@samples.size - 1].time - sample.time < @setup.block
    }
  }

  // The blocks from any one on count just the samples in their time.
  prove every i in 0..@closed.size {
    @closed[i..].sum(block => block.count)
      == @samples.count(sample => @closed[i].from <= sample.time <= @closed[@closed.size - 1].to)
  }

  // From any that's followed by 19 more, they span at least that many blocks' time.
  prove every i in 0..@closed.size - 19 {
    @closed[@closed.size - 1].to - @closed[i].from >= @setup.block * 19
  }

  settling.judge(@closed, @setup)
}

pub fn Hold.has_lasted_a_block(self) -> Bool { @open.to - @start >= @setup.block }

pub fn Hold.wait_left(self) -> Seconds { max(@setup.settle - (@open.to - @start), 0) }

// Judging goes over every block, so a very long hold is judged only as it grows by about 0.1%.
fn is_time_to_judge(blocks: Size) -> Bool { blocks % (blocks / 1000 + 1) == 0 }
