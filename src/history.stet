// The latest samples, thinned out for the charts. No result is worked out from them.
import ./samples { Sample }
import ./setup { Setup }
import ./units { Time }

// Enough for a chart that's 500 columns wide.
const max_dots = 1000

// The average of up to half a block of still samples, or one sample of a moving model.
pub data Dot {
  time: Time,
  speed: F64,
  force: F64,
  drag: F64,
  is_moving: Bool,
  is_at_speed: Bool,
  count: Size = 1,
}

pub type History { pub readonly dots: Deque<Dot> = Deque() }

pub fn History.new() -> History { History {} }

pub fn History.add(edit self, sample: Sample, setup: Setup) {
  is_at_speed = setup.is_at_speed(sample)
  if not @dots.is_empty() {
    edit last = @dots[@dots.size - 1]
    is_alike = last.is_moving == sample.is_moving and last.is_at_speed == is_at_speed
    if is_alike and 0 <= (sample.time - last.time) * 2 < setup.block {
      if not sample.is_moving { last.blend(sample) }
      return
    }
  }

  if @dots.size == max_dots { _ = @dots.pop_front() }
  @dots.push_back(Dot {
    time: sample.time,
    speed: sample.speed,
    force: sample.force,
    drag: sample.drag,
    is_moving: sample.is_moving,
    is_at_speed,
  })
}

fn Dot.blend(edit self, sample: Sample) {
  proved require not @is_moving and not sample.is_moving

  @count += 1
  @speed += (sample.speed - @speed) / F64(@count)
  @force += (sample.force - @force) / F64(@count)
  @drag += (sample.drag - @drag) / F64(@count)
}
