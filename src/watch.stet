// Follows the samples, and turns each hold into a point. It goes by the log's clock alone, so a log
// gives the same points whether it's read live or afterward.
import ./hold { Hold, carries_on, freezes_at, is_drawn_from, is_steady, is_usable, never_froze }
import ./lines { Damage }
import ./results { Point, Results, Status, keeps_measurements }
import ./samples { Sample }
import ./settling { Reading }
import ./setup { Setup }
import ./units { Quantity }

const baseline_position = "baseline"

// Why nothing is being averaged.
pub type Obstacle =
  | no_samples
  | moving
  | off_speed
  | gap
  | damaged_line
  | no_state
  | clock_went_back
  | stuck

pub type Phase =
  | waiting(Obstacle)
  | holding(Hold)
  // The last point was taken in this position, and it's time to move on unless that's rejected.
  | measured

// The holds that ended before they settled, and so gave no point.
pub data Missed { count: Size = 0, last_position: Text = "" }

// The values that the force and the drag are stuck at.
pub data Stuck { force: F64? = none, drag: F64? = none }

fn Stuck.value_of(self, quantity: Quantity) -> F64? {
  match quantity {
    :force => @force
    :drag => @drag
  }
}

fn Stuck.is_clear(self) -> Bool { @force is none and @drag is none }

pub type Watch {
  pub readonly setup: Setup,
  pub readonly results: Results,
  pub readonly phase: Phase = :waiting(:no_samples),
  pub readonly latest: Sample? = none,
  pub readonly missed: Missed = Missed {},
  pub readonly stuck_holds: Size = 0,
  // Only another value clears one of these, and not a move or a key.
  pub readonly stuck: Stuck = Stuck {},
  pub readonly damaged_lines: Size = 0,
  // Set for good once the clock is seen running from before the last point.
  pub readonly has_clock_restarted: Bool = false,
  // Every sample since the last damaged line.
  pub readonly followed: ProofOnly<List<Sample>> = proof_only([]),
}
  // The signal to move on is only given for a point that's as certain as the operator asked.
  claim if @phase is :measured {
    @results.points.last() is some(point) and point.reading.meets_targets(@setup)
  }

  // The signal begins with a point of the present stay, and ends at the first break in that stay.
  claim every method {
    if @phase is :measured {
      if old @phase is :measured {
        @results.points.size == (old @results).points.size
          and is_steady_since(old @followed, @followed, @setup)
      } else {
        @results.points.size == (old @results).points.size + 1
          and is_taken_from(@results.points[@results.points.size - 1], @followed, @setup)
      }
    }
  }

  // No point is lost or measured anew.
  claim every method { keeps_measurements((old @results).points, @results.points) }

  // Drift can't be worked out across two clocks, so nothing is measured on the second.
  claim if @has_clock_restarted { @phase is :waiting(_) }
  claim every method {
    if old @has_clock_restarted {
      @has_clock_restarted and @results.points.size == (old @results).points.size
    }
  }

  // Nothing is averaged while the force or the drag is stuck, and only a new sample can end that.
  claim if not @stuck.is_clear() { @phase is :waiting(_) }
  claim every method {
    identical(@stuck, old @stuck) or @followed.size > (old @followed).size
  }

  // Every new point is of the stay that was under way, even one that's cut short. That stay
  // reaches either to just before this call or to its end.
  claim every method {
    every i in (old @results).points.size..@results.points.size {
      is_taken_from(@results.points[i], old @followed, @setup)
        or is_taken_from(@results.points[i], @followed, @setup)
    }
  }

  // A hold is of the latest samples, and doesn't go on once it has met the targets.
  claim if @phase is :holding(current) {
    identical(current.setup, @setup)
      and current.samples.size <= @followed.size
      and identical(current.samples, @followed[@followed.size - current.samples.size..])
      and not (current.progress is :settled(reading) and reading.meets_targets(@setup))
  }

  // Unless it's waiting, the model was still and the air at speed when last heard of.
  claim if @phase is not :waiting(_) {
    @followed.last() is some(sample)
      and identical(@latest, some(sample))
      and is_usable(sample, @setup)
  }

// Whether the samples end with an unbroken stay in the point's position, which its reading is from,
// and in which the balance was working.
spec fn is_taken_from(point: Point, samples: [Sample], setup: Setup) -> Bool {
  any start in 0..samples.size {
    is_steady(samples[start..], setup)
      and never_froze(samples[start..], setup)
      and samples[start].position == point.position
      and is_drawn_from(point.reading, samples[start..], setup)
  }
}

proof fn is_taken_from_hold(point: Point, current: Hold, samples: [Sample]) {
  require current.samples.size <= samples.size
  require identical(current.samples, samples[samples.size - current.samples.size..])
  require point.position == current.position
  require is_drawn_from(point.reading, current.samples, current.setup)

  claim is_taken_from(point, samples, current.setup)
}

// Whether `now` only adds samples to `before` that carry on from its last.
spec fn is_steady_since(before: [Sample], now: [Sample], setup: Setup) -> Bool {
  1 <= before.size <= now.size
    and identical(now[..before.size], before)
    and is_steady(now[before.size - 1..], setup)
}

pub fn Watch.new(setup: Setup, saved: Results = Results.new()) -> Watch {
  Watch { setup, results: saved }
}

// Carries on from `latest`, which is the last sample of the last saved point.
pub fn Watch.resume(setup: Setup, saved: Results, latest: Sample) -> Watch {
  proved require is_usable(latest, setup)
  proved require saved.points.last() is some(point) and point.reading.to == latest.time

  claim result.results.points == saved.points and identical(result.followed, [latest])

  is_measured = saved.points.last() is some(point) and point.reading.meets_targets(setup)
  Watch {
    setup,
    results: saved,
    phase: if is_measured { :measured } else { :waiting(:no_samples) },
    latest,
    followed: proof_only([latest]),
  }
}

pub fn Watch.follow(edit self, sample: Sample) {
  claim identical(@followed, old @followed + [sample])

  // Movement ends the hold, so no average spans it.
  claim if sample.is_moving { @phase is :waiting(_) }

  // The clock only counts as restarted by a sample in a point's past.
  claim if @has_clock_restarted and not old @has_clock_restarted {
    not (old @results).all_end_before(sample.time)
  }

  // The force or the drag is stuck from when it freezes within a hold until it changes. That hold
  // gives no point.
  claim every quantity: Quantity {
    (@stuck.value_of(quantity) is not none)
      == (not old @has_clock_restarted
        and ((old @stuck).value_of(quantity) == some(sample.value_of(quantity))
          or (old @phase is :holding(current)
            and is_usable(sample, @setup)
            and (old @results).all_end_before(sample.time)
            and carries_on(current.samples[current.samples.size - 1], sample, @setup)
            and freezes_at(quantity, sample, current.samples, @setup))))
  }

  claim every quantity: Quantity {
    if @stuck.value_of(quantity) is some(value) {
      value == sample.value_of(quantity) and @results.points == (old @results).points
    }
  }

  // Apart from those, a sample is turned away just when it's unusable, breaks the stay or is in a
  // point's past.
  claim (@phase is not :waiting(_))
    == (not @has_clock_restarted
      and @stuck.is_clear()
      and is_usable(sample, @setup)
      and (old @results).all_end_before(sample.time)
      and if old @latest is some(previous) { carries_on(previous, sample, @setup) })

  // Otherwise the hold takes it in, and isn't begun again.
  claim if old @phase is :holding(before) and @phase is :holding(after) {
    identical(after.samples, before.samples + [sample])
  }

  claim if old @phase is :measured { @phase is not :holding(_) }

  // Every hold has a wait of its own, even if the model has been still for longer, as after `m`.
  claim if old @phase is :waiting(_) and @phase is :holding(begun) { begun.start == sample.time }
  claim every point in @results.points[(old @results).points.size..] {
    old @phase is :holding(ended) and point.reading.from - ended.start > @setup.settle
  }

  // Samples never change or remove a point, and never accept one.
  claim @results.points.starts_with((old @results).points)
  claim every point in @results.points[(old @results).points.size..] { point.status == :pending }

  // The sample is judged before anything changes, since ending a hold drops it and may add a point.
  is_restart = @shows_clock_restart(sample)
  interruption = @interruption_by(sample)
  stuck = @stuck_at(sample, continues_stay: interruption is none)

  // A stuck value outranks the rest, since it outlasts them.
  obstacle = if stuck.is_clear() { interruption } else { some(Obstacle.stuck) }

  // Watch's claims allow no hold beside a stuck value or a restarted clock, and tie a hold to the
  // latest samples. So one that ends has to end before those are set.
  if obstacle is some(reason) { @interrupt(reason) }
  @stuck = stuck
  if is_restart { @has_clock_restarted = true }
  (@latest, @followed) = (sample, proof_only(@followed + [sample]))
  if obstacle is not none { return }

  if @phase is :waiting(_) {
    @phase = :holding(Hold.new(sample, @setup))
  } else if edit @phase is :holding(current) {
    current.add(sample)
    if current.progress is :settled(reading) and reading.meets_targets(@setup) {
      point = new_point(current.position, reading)
      proof is_taken_from_hold(point, current, @followed)
      @results.add(point)
      @phase = :measured
    }
  }
}

// The line may have said that the model was moving, so it ends the hold.
pub fn Watch.follow_damaged_line(edit self, damage: Damage) {
  claim @phase is :waiting(_) and @followed.size == 0
  claim @results.points.starts_with((old @results).points)

  @damaged_lines += 1
  @interrupt(if damage is :no_state(_) { :no_state } else { :damaged_line })
  @followed = proof_only([])
}

// Drops the hold, if there is one, and starts a new one with the next sample.
pub fn Watch.measure_again(edit self) {
  claim @results.points == (old @results).points
  claim @phase is :waiting(_)

  if @phase is not :waiting(_) { @phase = :waiting(:no_samples) }
}

pub fn Watch.decide(edit self, index: Size, status: Status) {
  require index < @results.points.size

  @results.decide(index, status)
}

pub fn Watch.toggle_baseline(edit self, index: Size) {
  require index < @results.points.size

  @results.mark_baseline(index, not @results.points[index].is_baseline)
}

// It takes two rising times, so that a wild one or a small correction only ends the hold.
fn Watch.shows_clock_restart(self, sample: Sample) -> Bool {
  @latest is some(previous)
    and @results.points.last() is some(point)
    and previous.time < sample.time <= point.reading.from
}

// Why the sample can't begin or continue a hold, apart from a stuck value.
fn Watch.interruption_by(self, sample: Sample) -> Obstacle? {
  if @has_clock_restarted { return :clock_went_back }
  if sample.is_moving { return :moving }
  if not @results.all_end_before(sample.time) { return :clock_went_back }
  if not @setup.is_at_speed(sample) { return :off_speed }

  previous = try @latest
  if sample.time < previous.time { return :clock_went_back }
  if sample.position != previous.position { return :moving }

  // The model could have moved while there were no samples.
  if sample.time - previous.time > @setup.block { return :gap }
  none
}

// A value only gets stuck within a hold, but then stays so through anything until it changes.
fn Watch.stuck_at(self, sample: Sample, continues_stay: Bool) -> Stuck {
  if @has_clock_restarted { return Stuck {} }
  Stuck {
    force: @stuck_value(sample, :force, continues_stay),
    drag: @stuck_value(sample, :drag, continues_stay),
  }
}

fn Watch.stuck_value(self, sample: Sample, quantity: Quantity, continues_stay: Bool) -> F64? {
  value = sample.value_of(quantity)
  stays_stuck = @stuck.value_of(quantity) == some(value)
  gets_stuck =
    continues_stay and @phase is :holding(current) and current.is_stuck_at(sample, quantity)
  if stays_stuck or gets_stuck { value } else { none }
}

// A hold that has settled still gives a point, though it may be less certain than a target,
// unless its force or drag is stuck.
fn Watch.interrupt(edit self, reason: Obstacle) {
  :holding(ended) = replace(edit @phase, :waiting(reason)) else return
  if reason is :stuck {
    @stuck_holds += 1
  } else if ended.fresh_progress() is :settled(reading) {
    @results.add(new_point(ended.position, reading))
  } else if ended.has_lasted_a_block() {
    @missed = Missed { count: @missed.count + 1, last_position: ended.position }
  }
}

pub fn new_point(position: Str, reading: Reading) -> Point {
  Point { position, reading, is_baseline: position.equals_no_case_ascii(baseline_position) }
}
