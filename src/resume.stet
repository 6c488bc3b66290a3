// Finds the place in a log where a saved table left off.
import ./feed { Feed }
import ./results { Results }
import ./results_csv { Unusable }
import ./samples { Line, Sample }
import ./settling { Reading }
import ./setup { Setup }
import ./units { Force }
import ./watch { Watch }

// Reads the log to the end of the table's last point. That point is averaged again on the way, so
// that yesterday's baselines can't be carried into today's log just because its clock also starts
// at zero.
pub fn resume(edit log: Feed, saved: Results, setup: Setup) -> Watch {
  reading = saved.points.last()?.reading else return Watch.new(setup)
  var count = 0, total = 0.0, drag_total = 0.0
  while log.next() is some(line) {
    if still_sample(line) is some(sample)
        and reading.from <= sample.time <= reading.to
        and setup.is_at_speed(sample) {
      count += 1
      total += setup.scaled(sample, :force)
      drag_total += setup.scaled(sample, :drag)
      is_last = count == reading.count and sample.time == reading.to
      if is_last and has_averages(reading, total / F64(count), drag_total / F64(count)) {
        // Without the model's state, there's no telling that it's still in that position.
        if line is :stateless(_) { return Watch.new(setup, saved) }
        return Watch.resume(setup, saved, sample)
      }
    } else {
      (count, total, drag_total) = (0, 0.0, 0.0)
    }
  }

  fail Unusable { reason: "its last point isn't in this log" }
}

// A line that lacks the model's state counts, since the point may have been taken when that was
// carried further, as it is with a longer block.
fn still_sample(line: Line) -> Sample? {
  match line {
    :sample(sample) if not sample.is_moving => sample
    :stateless(sample) => Sample { ..sample, is_moving: false }
    else => none
  }
}

fn has_averages(saved: Reading, force: F64, drag: F64) -> Bool {
  if saved.drag is some(average) and not is_near(drag, average.value) { return false }
  is_near(force, saved.force)
}

fn is_near(found: F64, saved: Force) -> Bool { (found - F64(saved)).abs() < 0.01 }
