// Which tables a restart carries on from, and whether the signal carries on too.
import server/scenarios { read_file, run_command, write_file }
import ../helpers {
  about, after_move, drag_header, flap_test, flap_with_burst, frozen, log_header, log_lines, moving,
  shaped, short_test, steady, swinging, whole_log,
}
import ../main {
  append_text, quit_after, run_with_keys, saved_points, saved_statuses, saved_table, shows,
  start_live, with_log,
}
import ../samples { Sample }

// The lines of the short test, with a change to each of the wing's samples.
fn with_wing(change: fn(Sample) -> Sample) -> Text {
  log_lines(short_test()
    .map(sample => if sample.position == "wing" { change(sample) } else { sample }))
}

test "a table isn't carried into another log" with scenarios {
  with_log(whole_log(short_test()[..800]), () => {
    run_with_keys("aa")
    before = read_file("results.csv")
    same = log_lines(short_test())
    other = each(
      "",
      with_wing(s => Sample { ..s, force: s.force + 0.1 }),
      with_wing(s => Sample { ..s, force: s.force + 0.02 }),
      log_lines(short_test().filter(sample => sample.time != 25)),
      same.replace(",0,wing", ",1,wing"),
      // At half the speed, this scales to the same force.
      with_wing(s => Sample { ..s, speed: 25.0, force: s.force / 4.0 }),
    )
    write_file("log.csv", log_header + other)
    outcome = run_command("watch log.csv results.csv")
    expect outcome.exit_code == 1 and outcome.stderr.contains("its last point isn't in this log")
    expect read_file("results.csv") == before
  })
}

test "a restart is refused if drag is turned on or off, or the log's drag differs" with scenarios {
  on = "--drag-target 0.2 --exchange 3"
  (first, second, added_drag, reason) = each(
    (on, "", 0.0, "it was made with --drag-target"),
    ("", "--drag-target 0.2", 0.0, "it was made without --drag-target"),
    (on, on, 1.0, "its last point isn't in this log"),
    (on, on, 0.02, "its last point isn't in this log"),
  )
  with_log(whole_log(flap_test(), drag_header), () => {
    run_with_keys("aaa", first)
    before = read_file("results.csv")
    other = flap_test().map(sample => Sample { ..sample, drag: sample.drag + added_drag })
    write_file("log.csv", whole_log(other, drag_header))
    outcome = run_command("watch log.csv results.csv {second}")
    expect outcome.exit_code == 1 and outcome.stderr.contains(reason)
    expect read_file("results.csv") == before
  })
}

test "a table with no points is given the columns that are asked for" with scenarios {
  with_log(drag_header, () => {
    run_with_keys("")
    plain = saved_table()
    run_with_keys("", "--drag-target 0.2")
    expect saved_table().lines() is [header] and header.ends_with(",exchange")
    run_with_keys("")
    expect saved_table() == plain
  })
}

test "a restart finds a last point that has a burst in it, and adds no other" with scenarios {
  samples = flap_with_burst(37_000).filter(sample => sample.time < 50)
  with_log(whole_log(samples), () => {
    run_with_keys("aaaa")
    before = saved_points()
    expect before is [_, flap] and flap.reading.force.value == 1500
    run_with_keys("")
    expect saved_points() == before
  })
}

test "after a restart, the signal only carries on if the drag meets the present target"
    with scenarios {
  hold = after_move(shaped(1, 16, "wing", t => about(1500.0, t), t => swinging(500.0, t)))
  with_log(drag_header, () => {
    first = start_live("--drag-target 0.5")
    append_text(log_lines(hold[..240], drag_header))
    expect shows(first, "MOVE ON")
    quit_after(first, "")

    (target, signal) = each((0.2, "SETTLING"), (0.48, "SETTLING"), (0.49, "MOVE ON"))
    second = start_live("--drag-target {target}")
    append_text(log_lines(hold[240..], drag_header))
    expect shows(second, signal)
    expect second.terminal_output().contains("MOVE ON") == (signal == "MOVE ON")
  })
}

test "after a restart, the screen counts only what went wrong after the last point" with scenarios {
  baseline = log_lines(after_move(steady(1, 31, "baseline")))
  rest = after_move(frozen(32, 40, "flap")) + after_move(steady(41, 46, "")) + moving(46, 47)
  with_log("{log_header}oops\n{baseline}oops\n{log_lines(rest)}", () => {
    run_with_keys("", troubles: "2 damaged lines · 1 stuck hold · 1 hold ended unsettled")
    run_with_keys("", troubles: "1 damaged line · 1 stuck hold · 1 hold ended unsettled")
    expect saved_statuses() == ["baseline pending"]
  })
}
