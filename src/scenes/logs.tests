// A log's columns, headers, damaged lines and line endings.
import server/scenarios { becomes_true, read_file, run_command, write_file }
import ../helpers {
  about, after_move, drag_header, flap_test, log_header, log_lines, positions, shaped, short_test,
  steady, whole_log,
}
import ../main {
  append_text, begin_again, has_flap_gain, quit_after, run_with_keys, saved_points, saved_spans,
  saved_statuses, saved_table, screen, shows, shows_banner, start_live, start_watching, troubles_of,
  with_log,
}
import ../samples { Sample }

// A flap of 6 N between two baselines, with `line` in place of the one at 31 s, which begins a
// move. The log has an empty note, and before that a steady drag if it's asked for.
fn noted_log(line: Str, has_drag: Bool = false) -> Text {
  header = log_header.replace("\n", if has_drag { ",drag_n,note\n" } else { ",note\n" })
  whole_log(flap_test()[..620], header) + "{line}\n" + log_lines(flap_test()[621..], header)
}

test "0.0 and 1.0 under moving give the same table as 0 and 1, and 0.5 is damaged" with scenarios {
  samples = positions([("baseline", 1500.0, 500.0), ("flap", 1503.0, 500.0)])
  whole = whole_log(samples) + "62,50,1503,0.5,flap\n"
  decimal = whole.replace(",0,", ",0.0,").replace(",1,", ",1.0,")
  expect decimal.count(",0.0,") == 1200 and decimal.count(",1.0,") == 40
  with_log(whole, () => {
    run_with_keys("", troubles: "1 damaged line")
    expect saved_statuses() == ["baseline pending", "flap pending"]
    expected = read_file("results.csv")
    begin_again(decimal)
    run_with_keys("", troubles: "1 damaged line")
    expect read_file("results.csv") == expected
  })
}

test "drag is scaled to the test speed, and a line with none is damaged" with scenarios {
  hold =
    after_move(steady(1, 31, "wing", 1560.6, 520.2)).map(sample => Sample { ..sample, speed: 51.0 })
  with_log(whole_log(hold, drag_header) + "31,51,1560.6,,0,wing\n", () => {
    expect shows(start_watching("--drag-target 0.2"), "\n1 damaged line")
    expect saved_table().contains(",pending,1500.00,0.01,")
      and saved_table().contains(",more,500.00,0.01,")
  })
}

test "without --drag-target, drag_n is ignored even if it's stuck or empty" with scenarios {
  hold = after_move(shaped(1, 31, "wing", t => about(1500.0, t), _ => 501.0))
  with_log(whole_log(hold), () => {
    run_with_keys("")
    plain = read_file("results.csv")
    expect saved_points().size == 1
    begin_again(whole_log(hold, drag_header).replace(",501,", each(",501,", ",,")))
    run_with_keys("")
    expect read_file("results.csv") == plain
  })
}

test "of two columns with the same name, the first is read" with scenarios {
  lines = log_lines(flap_test()).replace("\n", ",oops\n")
  with_log(log_header.replace("\n", ",force_n\n") + lines, () => {
    run_with_keys("aaa")
    expect has_flap_gain()
  })
}

test "a sample whose first cell begins with # is damaged, unless that cell is quoted"
    with scenarios {
  (cell, troubles, spans) = each(
    ("#3", "620 damaged lines", List<Text>()),
    (`"#3"`, "", List<Text>.filled(1, "#3: 1506.00 N from 1.5 to 11.45")),
  )
  samples = after_move(steady(1, 31, cell, 1506.0))
  with_log(whole_log(samples, "position,time_s,speed_mps,force_n,moving\n"), () => {
    expect troubles_of(start_watching()) == troubles and saved_spans() == spans
  })
}

test "a note, a position or a comment that names columns costs just its own line" with scenarios {
  (line, has_drag) = each(
    (`31.000,50,,1,flap,,"no reading, force_n, drag_n"`, true),
    ("# zeroed, force_n, drag_n", true),
    (`31.000,,,1,flap,"speed_mps,force_n"`, false),
    ("31.000,50,,1,moving,force_n", false),
  )
  options = if has_drag { "--drag-target 0.2" } else { "" }
  with_log(noted_log(line, has_drag), () => {
    run_with_keys("aaaa", options, troubles: "1 damaged line")
    expect has_flap_gain()
  })
}

test "a later header that lacks a column costs the rest of the log" with scenarios {
  lines = "time_s,speed_mps,lift_n,moving,position,note\n31.000,50,1505.900,1,flap,"
  with_log(noted_log(lines), () => {
    run_with_keys("aaaa", troubles: "1,241 damaged lines")
    expect saved_statuses() == ["baseline accepted"]
  })
}

test "a log whose lines end in a bare CR is refused, and no table is written" with scenarios {
  with_log(whole_log(flap_test()).replace("\n", "\r"), () => {
    outcome = run_command("watch log.csv results.csv")
    expect outcome.exit_code == 1 and outcome.stderr.contains("lines must end in LF or CRLF")
    expect read_file("results.csv") is none
  })
}

test "the banner says what's wrong with first lines that come after the screen has opened"
    with scenarios {
  (log, reason) = each(
    (Text("time_s,speed_mps,moving\n"), "the log's header has no force_n column"),
    (
      whole_log(flap_test()).replace("\n", "\r"),
      "the log's lines must end in LF or CRLF, not in a bare CR",
    ),
  )
  with_log("", () => {
    program = start_live()
    append_text(log)
    expect shows_banner(program, "NO DATA: {reason}")
    quit_after(program, "")
    expect saved_points().is_empty()
  })
}

test "a log that changes to bare CRs partway isn't refused, and just stops" with scenarios {
  log = whole_log(flap_test()[..620]) + log_lines(flap_test()[620..]).replace("\n", "\r")
  with_log(log, () => {
    program = start_watching()
    expect troubles_of(program) == "" and shows_banner(program, "NO DATA: no samples for 2 s")
    expect saved_statuses() == ["baseline pending"]
  })
}

test "a CRLF whose LF hasn't arrived is waited for" with scenarios {
  (log, cut) = (whole_log(flap_test()).replace("\n", "\r\n"), log_header.size)
  with_log(log[..cut], () => {
    program = start_watching()
    expect log[..cut].ends_with("\r") and shows(program, "for the log to grow")
    scenarios.wait(1s)
    append_text(log[cut..])
    expect becomes_true(5s, () => saved_statuses().size == 3)
      and not screen(program).contains("damaged")
    quit_after(program, "aaa")
    expect has_flap_gain()
  })
}

test "a log that's replaced is reported, and its points are kept" with scenarios {
  with_log(whole_log(short_test()[..300]), () => {
    program = start_watching()
    expect shows(program, "1500.00")
    write_file("log.csv", log_header)
    expect shows(program, "the log was removed, replaced or cut short")
    quit_after(program, "a")
    expect saved_statuses() == ["baseline accepted"]
  })
}
