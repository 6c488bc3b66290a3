// Finds the place in a log where a saved table left off.
import ./feed { Feed }
import ./hold { block_of }
import ./lines { Line }
import ./results { Results }
import ./results_csv { Unusable }
import ./samples { ModelState, Sample }
import ./settling { Block, Reading, min_blocks, reading_of }
import ./setup { Setup }
import ./units { Force, Seconds }
import ./watch { Watch }

// Reads the log to the end of the table's last point. That point is averaged again on the way, so
// that yesterday's baselines can't be carried into today's log just because its clock also starts
// at zero.
pub fn resume(edit log: Feed, saved: Results, setup: Setup) -> Watch {
  reading = saved.points.last()?.reading else return Watch.new(setup)

  // A block for each of the point's samples.
  var singles = List<Block>()
  while log.next() is some(line) {
    if still_sample(line) is some(sample)
        and reading.from <= sample.time <= reading.to
        and setup.is_at_speed(sample) {
      singles.push(block_of(sample, setup))
      is_last = singles.size == reading.count and sample.time == reading.to
      if is_last and is_made_of(reading, singles, setup) {
        // Without the model's state, there's no telling that it's still in that position.
        if line is :damaged(_) { return Watch.new(setup, saved) }
        return Watch.resume(setup, saved, sample)
      }
    } else {
      singles.clear()
    }
  }

  fail Unusable { reason: "its last point isn't in this log" }
}

// A line that lacks the model's state counts as still, since the point may have been taken when
// that was carried further, as it is with a longer block.
fn still_sample(line: Line) -> Sample? {
  match line {
    :sample(sample) if not sample.is_moving => sample
    :damaged(:no_state(numbers)) =>
      Sample.of(numbers, ModelState { is_moving: false, position: "" })
    else => none
  }
}

fn is_made_of(saved: Reading, singles: [Block], setup: Setup) -> Bool {
  has_plain_means(saved, singles)
    or is_reading_by(setup.block, saved, singles, setup)
    or likely_blocks(saved).any(length => is_reading_by(length, saved, singles, setup))
}

// The table doesn't record `--block`, which may have been changed. These are the lengths with up to
// three significant digits, from a millisecond up to the longest that the reading has room for.
fn likely_blocks(saved: Reading) -> List<Seconds> {
  var lengths = List<Seconds>(), micros = 1000, step = 10
  while micros * (min_blocks - 1) <= (saved.to - saved.from).units {
    lengths.push(Seconds.units(micros))
    micros += step
    if micros == step * 1000 { step *= 10 }
  }

  lengths.reversed()
}

// An evenly sampled point has these whatever its block was, and so has any point in a table from
// before blocks counted for the same.
fn has_plain_means(saved: Reading, singles: [Block]) -> Bool {
  count = F64(singles.size)
  drag = singles.sum(single => single.drag_total) / count
  if saved.drag is some(average) and not is_near(drag, average.value) { return false }
  is_near(singles.sum(single => single.force_total) / count, saved.force.value)
}

// Whether the samples give just that reading, when they're put in blocks as a hold does.
fn is_reading_by(length: Seconds, saved: Reading, singles: [Block], setup: Setup) -> Bool {
  var blocks = List<Block>()
  for single in singles {
    if edit blocks.last() is some(open) and single.from - open.from < length {
      open.to = single.to
      open.count += 1
      open.force_total += single.force_total
      open.drag_total += single.drag_total
    } else {
      blocks.push(single)
    }
  }

  blocks.size >= min_blocks and reading_of(blocks, setup) == saved
}

fn is_near(found: F64, saved: Force) -> Bool { (found - F64(saved)).abs() < 0.01 }
