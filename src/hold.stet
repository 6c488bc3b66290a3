// One stay of the model in one position, as blocks of samples.
//
// The fields are private, so `new` and `add` are the only ways into an average. Every caller has to
// prove that the model was still.
import ./samples { Sample }
import ./settling { Block, Reading }
import ./setup { Setup }
import ./units { Time }

// The open block is never averaged, so a hold loses its last instants when it ends.
pub type Hold {
  pub readonly position: Text,
  pub readonly start: Time,
  pub readonly reading: Reading? = none,
  closed: List<Block> = [],
  open: Block,
}

pub fn Hold.new(first: Sample, setup: Setup) -> Hold {
  proved require not first.is_moving

  Hold { position: first.position, start: first.time, open: block_of(first, setup) }
}

pub fn Hold.add(edit self, sample: Sample, setup: Setup) {
  proved require not sample.is_moving

  if sample.time - @open.from < setup.block {
    @open.to = sample.time
    @open.count += 1
    @open.total += setup.scaled_force(sample)
    return
  }

  @closed.push(replace(edit @open, block_of(sample, setup)))
  if is_time_to_judge(@closed.size) { @reading = settling.settled_reading(@closed, setup.target) }
}

pub fn Hold.has_a_block(self) -> Bool { not @closed.is_empty() }

fn block_of(sample: Sample, setup: Setup) -> Block {
  Block { from: sample.time, to: sample.time, count: 1, total: setup.scaled_force(sample) }
}

// Judging goes over every block, so a very long hold is judged only as it grows by about 0.1%.
fn is_time_to_judge(blocks: Size) -> Bool { blocks % (blocks / 1000 + 1) == 0 }
