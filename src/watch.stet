// Follows the samples, and turns each hold into a point. It goes by the log's clock alone, so a log
// gives the same points whether it's read live or afterward.
import ./hold { Hold }
import ./results { Point, Results, Status }
import ./samples { Sample }
import ./settling { Reading }
import ./setup { Setup }

const baseline_position = "baseline"

// Why nothing is being averaged.
pub type Obstacle = no_samples | moving | off_speed | gap | damaged_line | clock_went_back

pub type Phase =
  | waiting(Obstacle)
  | holding(Hold)
  // The last point was taken in this position, and it's time to move on.
  | measured

// The holds that ended before they settled, and so gave no point.
pub data Missed { count: Size = 0, last_position: Text = "" }

pub type Watch {
  pub readonly setup: Setup,
  pub readonly results: Results,
  pub readonly phase: Phase = :waiting(:no_samples),
  pub readonly latest: Sample? = none,
  pub readonly missed: Missed = Missed {},
  pub readonly damaged_lines: Size = 0,
}
  // The signal to move on is only given for a point that's as certain as the operator asked.
  claim if @phase is :measured {
    @results.points.last() is some(point) and point.reading.uncertainty <= @setup.target
  }

  // A hold reaches up to the latest sample.
  claim if @phase is :holding(current) {
    identical(current.setup, @setup)
      and identical(@latest, some(current.samples[current.samples.size - 1]))
  }

pub fn Watch.new(setup: Setup) -> Watch { Watch { setup, results: Results.new() } }

// Carries on from `latest`, which is the last sample of the last saved point.
pub fn Watch.resume(setup: Setup, saved: Results, latest: Sample) -> Watch {
  claim result.results.points == saved.points

  is_measured = saved.points.last() is some(point) and point.reading.uncertainty <= setup.target
  Watch {
    setup,
    results: saved,
    phase: if is_measured { :measured } else { :waiting(:no_samples) },
    latest,
  }
}

pub fn Watch.follow(edit self, sample: Sample) {
  // Movement ends the hold, so no average spans it.
  claim if sample.is_moving { @phase is :waiting(_) }

  // Samples never change or remove a point, and never accept one.
  claim @results.points.starts_with((old @results).points)
  claim every point in @results.points[(old @results).points.size..] { point.status == :pending }

  obstacle = @obstacle_to(sample)
  if obstacle is some(reason) { @interrupt(reason) }
  @latest = sample
  if obstacle is not none { return }

  if @phase is :waiting(_) {
    @phase = :holding(Hold.new(sample, @setup))
  } else if edit @phase is :holding(current) {
    current.add(sample)
    if current.reading is some(reading) and reading.uncertainty <= @setup.target {
      @results.add(new_point(current.position, reading))
      @phase = :measured
    }
  }
}

// The line may have said that the model was moving, so it ends the hold.
pub fn Watch.follow_damaged_line(edit self) {
  claim @phase is :waiting(_)
  claim @results.points.starts_with((old @results).points)

  @damaged_lines += 1
  @interrupt(:damaged_line)
}

// Drops the hold, if there is one, and starts a new one with the next sample.
pub fn Watch.measure_again(edit self) {
  claim @results.points == (old @results).points

  if @phase is not :waiting(_) { @phase = :waiting(:no_samples) }
}

pub fn Watch.decide(edit self, index: Size, status: Status) {
  require index < @results.points.size

  @results.decide(index, status)
}

pub fn Watch.toggle_baseline(edit self, index: Size) {
  require index < @results.points.size

  @results.mark_baseline(index, not @results.points[index].is_baseline)
}

fn Watch.obstacle_to(self, sample: Sample) -> Obstacle? {
  if sample.is_moving { return :moving }
  if not @results.all_end_before(sample.time) { return :clock_went_back }
  if not @setup.is_at_speed(sample) { return :off_speed }

  previous = try @latest
  if sample.time < previous.time { return :clock_went_back }
  if sample.position != previous.position { return :moving }

  // The model could have moved while there were no samples.
  if sample.time - previous.time > @setup.block { return :gap }
  none
}

// A hold that has settled still gives a point, though it's less certain than the target.
fn Watch.interrupt(edit self, reason: Obstacle) {
  :holding(ended) = replace(edit @phase, :waiting(reason)) else return
  if ended.reading is some(reading) {
    @results.add(new_point(ended.position, reading))
  } else if ended.has_a_block() {
    @missed = Missed { count: @missed.count + 1, last_position: ended.position }
  }
}

pub fn new_point(position: Str, reading: Reading) -> Point {
  Point { position, reading, is_baseline: position.equals_no_case_ascii(baseline_position) }
}
