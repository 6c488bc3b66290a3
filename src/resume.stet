// Finds the place in a log where a saved table left off.
import ./blocks { Scaled, blocks_of }
import ./feed { Feed }
import ./lines { Line }
import ./results { Results }
import ./results_csv { Unusable }
import ./samples { ModelState, Sample }
import ./settling { Reading, min_blocks, reading_of }
import ./setup { Setup }
import ./units { Force, Seconds }
import ./watch { Watch }

// Reads the log to the end of the table's last point. That point is averaged again on the way, so
// that yesterday's baselines can't be carried into today's log just because its clock also starts
// at zero.
pub fn resume(edit log: Feed, saved: Results, setup: Setup) -> Watch {
  reading = saved.points.last()?.reading else return Watch.new(setup)

  var samples = List<Scaled>()
  while log.next() is some(line) {
    if still_sample(line) is some(sample)
        and reading.from <= sample.time <= reading.to
        and setup.is_at_speed(sample) {
      samples.push(Scaled.of(sample, setup))
      is_last = samples.size == reading.count and sample.time == reading.to
      if is_last and is_made_of(reading, samples, setup) {
        // Without the model's state, there's no telling that it's still in that position.
        if line is :damaged(_) { return Watch.new(setup, saved) }
        return Watch.resume(setup, saved, sample)
      }
    } else {
      samples.clear()
    }
  }

  fail Unusable { reason: "its last point isn't in this log" }
}

// A line that lacks the model's state counts as still, since the point may have been taken when
// that was carried further, as it is with a longer block.
fn still_sample(line: Line) -> Sample? {
  match line {
    :sample(sample) if not sample.is_moving => sample
    :damaged(:no_state(numbers)) =>
      Sample.of(numbers, ModelState { is_moving: false, position: "" })
    else => none
  }
}

// The table doesn't record how a point was put into blocks, so there are three tries, cheapest
// first.
fn is_made_of(saved: Reading, samples: [Scaled], setup: Setup) -> Bool {
  // An evenly sampled point has the plain means whatever its block was, and so has any point in a
  // table from before blocks counted for the same.
  if has_plain_means(saved, samples) { return true }

  // An unevenly sampled one depends on its block, which is most likely the present one.
  if is_reading_by(setup.block, saved, samples, setup) { return true }

  // Or else `--block` has been changed, from a length that someone would type. The reading's last
  // block begins at least 19 of those after its first.
  longest = (saved.to - saved.from).div(min_blocks - 1, :down)
  three_digit_lengths(longest).any(length => is_reading_by(length, saved, samples, setup))
}

fn has_plain_means(saved: Reading, samples: [Scaled]) -> Bool {
  count = F64(samples.size)
  force = samples.sum(sample => sample.force) / count
  drag = samples.sum(sample => sample.drag) / count
  if saved.drag is some(average) and not is_near(drag, average.value) { return false }
  is_near(force, saved.force.value)
}

fn is_near(found: F64, saved: Force) -> Bool { (found - F64(saved)).abs() < 0.01 }

fn is_reading_by(length: Seconds, saved: Reading, samples: [Scaled], setup: Setup) -> Bool {
  blocks = blocks_of(samples, length)
  blocks.size >= min_blocks and reading_of(blocks, setup) == saved
}

// Every length that has up to three significant digits, from `longest` down to a millisecond.
fn three_digit_lengths(longest: Seconds) -> List<Seconds> {
  var lengths = List<Seconds>(), last_place = Seconds(0.00001)
  while last_place * 100 <= longest {
    for digits in 100..=999 { lengths.push(last_place * digits) }
    last_place *= 10
  }

  lengths.filter(length => length <= longest).reversed()
}
