// A made-up tunnel and its crew, for trying the monitor without a real one.
import random
import ./app { App }
import ./samples { Sample }
import ./units { Seconds }

const interval: Seconds = 0.05
const move_time: Seconds = 3

const baseline_force = 1500.0
const drift_per_second = 0.01
const baseline_drag = 500.0
const drag_drift_per_second = 0.003

// Each position and what it truly adds to the force and the drag. The crew goes round these for
// ever.
const plan: [(Str, F64, F64)] = [
  ("baseline", 0.0, 0.0),
  ("rear wing +1", 6.0, 3.0),
  ("taped seams", 0.1, -1.0),
  ("baseline", 0.0, 0.0),
  ("ride 5 mm low", 11.0, 0.0),
  ("louvres open", -4.0, 1.5),
]

pub type Tunnel {
  rng: random.Rng,
  time: Seconds = 0,
  step: Size = 0,
  arrival: Seconds = move_time,
  gust: F64 = 0.0,
  fan_error: F64 = 0.0,
}

pub fn Tunnel.new(seed: Int) -> Tunnel { Tunnel { rng: random.new(seed) } }

pub fn Tunnel.run(edit self, edit app: App, length: Seconds) {
  end = @time + length
  while @time < end {
    @direct_crew(app)
    app.follow(@next_sample(app.watch.setup.speed))
  }
}

// The crew moves on once the point is accepted, and sets the position up again if it's rejected.
fn Tunnel.direct_crew(edit self, app: App) {
  if app.watch.phase is not :measured { return }
  match app.points()[app.points().size - 1].status {
    :pending => return
    :accepted => @step = (@step + 1) % plan.size
    :rejected => {}
  }

  @arrival = @time + move_time
}

fn Tunnel.next_sample(edit self, test_speed: F64) -> Sample {
  @time += interval
  @gust = 0.7 * @gust + 1.2 * @rng.normal()
  @fan_error = 0.98 * @fan_error + 0.0001 * @rng.normal()

  // The model rings for a few seconds after it has stopped.
  held = F64(@time - @arrival)
  is_moving = held < 0.0
  upset = if is_moving {
    12.0 * (held * 4.0).cos()
  } else {
    12.0 * (-held / 2.5).exp() * (held * 2.0).cos()
  }

  (position, change, drag_change) = plan[@step]
  force = baseline_force + change + drift_per_second * F64(@time) + upset + @gust

  // The same gusts move the drag, which also takes a while to fall to its new value.
  lag = 4.0 * (-max(held, 0.0) / 2.5).exp()
  drag = baseline_drag + drag_change + drag_drift_per_second * F64(@time) + lag + 0.4 * @gust
  Sample {
    time: @time,
    speed: test_speed * (1.0 + @fan_error),
    force: force * (1.0 + @fan_error).powi(2),
    drag: drag * (1.0 + @fan_error).powi(2),
    is_moving,
    position,
  }
}
