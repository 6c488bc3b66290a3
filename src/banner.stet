// The one thing that the operator has to know at a glance.
import extra/tui { Color }
import ./app { App }
import ./hold { Hold }
import ./results { Point }
import ./settling { Average, Culprit, Reading }
import ./setup { Setup }
import ./units { Quantity, short_seconds }
import ./watch { Obstacle, Stuck, Watch }

pub table Signal | title: Str    | color: Color {
  move_on        | "MOVE ON"     | :green
  rejected       | "REJECTED"    | :red
  averaging      | "AVERAGING"   | :cyan
  settling       | "SETTLING"    | :yellow
  waiting        | "WAITING"     | :white
  catching_up    | "CATCHING UP" | :white
  no_data        | "NO DATA"     | :red
}

pub data Banner { signal: Signal, detail: Text }

pub fn banner_for(app: App) -> Banner {
  // Old news mustn't pass for a signal, since the model may have been moved since.
  claim (result.signal == :move_on)
    == (app.link is :live
      and app.watch.phase is :measured
      and app.points().last()?.status != :rejected)

  // The crew is never sent on without a reading that's good enough and that the operator may keep.
  claim if result.signal == :move_on {
    app.points().last() is some(point)
      and point.status is :pending | :accepted
      and point.reading.force.uncertainty <= app.watch.setup.force.target
      and if app.watch.setup.drag is some(asked) {
        point.reading.drag is some(drag) and drag.uncertainty <= asked.target
      }
  }

  match app.link {
    :live => phase_banner(app.watch)
    :catching_up => Banner { signal: :catching_up, detail: "reading what's already in the log" }
    :listening => Banner { signal: :waiting, detail: "for the log to grow" }
    :silent(time) => Banner { signal: :no_data, detail: "no samples for {time.seconds()} s" }
    :broken(problem) => Banner { signal: :no_data, detail: problem }
  }
}

fn phase_banner(monitor: Watch) -> Banner {
  match monitor.phase {
    :waiting(obstacle) => Banner { signal: :waiting, detail: explain(obstacle, monitor) }
    :holding(current) => hold_banner(current, monitor)
    :measured => measured_banner(monitor.results.points)
  }
}

fn measured_banner(points: [Point]) -> Banner {
  point = points[points.size - 1]
  if point.status is :rejected {
    return Banner {
      signal: :rejected,
      detail: "point {points.size} is rejected · m measures again",
    }
  }

  force = "point {points.size} is {describe(point.reading.force)}"
  drag = point.reading.drag else return Banner { signal: :move_on, detail: force }
  Banner { signal: :move_on, detail: "{force}, drag {describe(drag)}" }
}

fn describe(average: Average) -> Text { "{average.value} ± {average.uncertainty} N" }

fn hold_banner(current: Hold, monitor: Watch) -> Banner {
  wait = current.wait_left().to_int(:ceiling)
  if wait > 0 {
    return Banner { signal: :settling, detail: "{wait} s left to wait before averaging" }
  }

  now = monitor.latest?.time else current.start
  held = "held {(now - current.start).to_int(:down)} s"
  match current.progress {
    :unsettled(culprit) => {
      named = if monitor.setup.watches(:drag) { "{subject(culprit)} " } else { "" }
      Banner { signal: :settling, detail: "{held}, and {named}not yet steady for long enough" }
    }
    :settled(reading) => {
      needs = unmet_targets(reading, monitor.setup)
      discarded = (reading.from - current.start).to_int(:half_up)

      // With two targets to tell of, there's no room for what was discarded.
      rest = if needs.size > 1 { held } else { "{held}, first {discarded} s discarded" }
      Banner { signal: :averaging, detail: "{needs.join(" · ")} · {rest}" }
    }
  }
}

fn unmet_targets(reading: Reading, setup: Setup) -> List<Text> {
  Quantity.all.filter(quantity => reading.misses_target(quantity, setup)).map(quantity => {
    (some(found), some(asked)) = (reading.average_of(quantity), setup.precision_of(quantity))
      else panic("only what's watched has a target, and a hold averages all of that")
    named = if setup.watches(:drag) { "{quantity} " } else { "" }
    "{named}± {found.uncertainty} N, needs ± {asked.target}"
  })
}

table subject(culprit: Culprit) -> Str {
  :force => "the force is"
  :drag  => "the drag is"
  :both  => "the force and the drag are"
}

fn culprit_of(stuck: Stuck) -> Culprit {
  if stuck.drag is none { :force } else if stuck.force is none { :drag } else { :both }
}

fn explain(obstacle: Obstacle, monitor: Watch) -> Text {
  match obstacle {
    :no_samples => "for the next sample"
    :moving => "the model is moving"
    :off_speed => "the air isn't at the test speed, {monitor.setup.speed} m/s"
    :gap => "samples are more than a block ({short_seconds(monitor.setup.block)} s) apart"
    :damaged_line => "a line of the log can't be read"
    :no_state => "for the log to give `moving`"
    :clock_went_back => "the log's clock has gone back"
    :stuck => "{subject(culprit_of(monitor.stuck))} stuck at one value, so check the balance"
  }
}
