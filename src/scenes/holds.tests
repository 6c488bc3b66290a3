// Which holds give a point, and what that point is.
import server/scenarios
import ../helpers {
  about, after_move, between_baselines, drag_header, flap_with_burst, frozen, log_header, log_lines,
  moving, rounded, shaped, steady, whole_log,
}
import ../main {
  append_text, run_with_keys, saved_points, saved_statuses, saved_table, screen, shows,
  shows_banner, start_live, start_watching, troubles_of, with_log,
}
import ../samples { Sample }

// A flap between two baselines. Its force and drag are functions of the time since it stopped.
fn flap_with(force: fn(F64) -> F64, drag: fn(F64) -> F64) -> List<Sample> {
  flap = after_move(shaped(32, 62, "flap", t => about(force(t), t), t => about(drag(t), t)))
  between_baselines(rounded(flap))
}

test "--settle leaves out a hold's opening, and a shorter hold ends unsettled" with scenarios {
  flap = after_move(steady(1, 31, "flap", 1505.0)) + steady(31, 61, "flap")
  with_log(whole_log(flap + after_move(steady(62, 87, "brief")) + moving(87, 88)), () => {
    program = start_watching("--settle 30")
    expect shows(program, "1 hold ended unsettled, last at brief")
    expect saved_points() is [point]
      and point.reading.force.value == 1500
      and point.reading.from >= 31
  })
}

test "a force that keeps climbing or falling gives no point" with scenarios {
  (upset, slope, curve) =
    each((5.0, 0.07, 0.0), (0.0, 0.0, 0.007), (0.0, 0.0, 0.05), (0.0, 0.0, -0.05))
  samples = flap_with(t => 1500.0 + upset * (-t).exp() + slope * t + curve * t * t, _ => 500.0)
  with_log(whole_log(samples), () => {
    run_with_keys("aaaa", troubles: "1 hold ended unsettled, last at flap")
    expect saved_statuses() == ["baseline accepted", "baseline accepted"]
  })
}

test "a drag that keeps climbing gives no point" with scenarios {
  samples = flap_with(_ => 1506.0, t => 500.0 + 5.0 * (-t).exp() + 0.07 * t)
  with_log(whole_log(samples, drag_header), () => {
    run_with_keys("aaaa", "--drag-target 0.5", troubles: "1 hold ended unsettled, last at flap")
    expect not saved_table().contains("flap")
  })
}

test "a force whose upset dies away gives a point" with scenarios {
  samples = flap_with(t => 1500.0 + 5.0 * (-t).exp(), _ => 500.0)
  with_log(whole_log(samples), () => {
    run_with_keys("aaaa")
    expect saved_points() is [_, flap, _] and flap.reading.force.value == 1500
  })
}

test "a burst of faster samples makes no gain or loss" with scenarios {
  log = whole_log(flap_with_burst(each(37_000, 37_500)))
  with_log(log, () => {
    run_with_keys("aaaa")
    expect saved_points() is [_, flap, _] and flap.reading.force.value == 1500
    expect saved_table().contains(",undecided,bracketed,")
  })
}

test "a frozen balance gives no point, even if the air speed wanders" with scenarios {
  wander = each(0.0, 0.02)
  flap = after_move(frozen(32, 62, "flap"))
    .map(sample => Sample { ..sample, speed: 50.0 + wander * (F64(sample.time) * 5.0).sin() })
  with_log(whole_log(between_baselines(flap)), () => {
    expect troubles_of(start_watching()) == "1 stuck hold"
    expect saved_statuses() == ["baseline pending", "baseline pending"]
  })
}

test "the banner says that the force is stuck, and measuring begins once it changes"
    with scenarios {
  with_log(log_header, () => {
    program = start_live()
    append_text(log_lines(after_move(frozen(1, 7, "flap"))))
    expect shows(program, "the force is stuck")
    append_text(log_lines(frozen(7, 9, "flap") + steady(9, 39, "flap", 1510.0)))
    expect shows(program, "MOVE ON")
    expect saved_points() is [point]
      and point.reading.force.value == 1510
      and point.reading.from > 9
  })
}

test "the banner says whether the force, the drag or both are stuck" with scenarios {
  (subject, hold) = each(
    ("the drag is", after_move(shaped(1, 31, "wing", t => about(1500.0, t), _ => 501.0))),
    ("the force is", after_move(shaped(1, 31, "wing", _ => 1500.0, t => about(501.0, t)))),
    ("the force and the drag are", after_move(shaped(1, 31, "wing", _ => 1500.0, _ => 501.0))),
  )
  with_log(drag_header, () => {
    program = start_live("--drag-target 0.2")
    append_text(log_lines(hold, drag_header))
    expect shows_banner(program, "WAITING: {subject} stuck at one value, so check the balance")
    expect screen(program).contains("1 stuck hold")
    expect saved_table().lines().size == 1
  })
}
