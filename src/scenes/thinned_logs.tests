// Logs that give the model's state only now and then.
import server/scenarios { read_file, write_file }
import ../helpers {
  after_move, drag_header, flap_test, log_header, log_lines, moving, steady, thinned,
}
import ../main {
  append_text, begin_again, has_flap_gain, quit_after, run_with_keys, saved_points, saved_spans,
  saved_statuses, saved_table, screen, shows, shows_banner, start_live, start_watching, troubles_of,
  with_log,
}
import ../samples { Sample }

// The move to the flap lasts from 31 s to 46 s, at a steady force that's far from any point's.
fn slow_move() -> List<Sample> {
  after_move(steady(1, 31, "baseline"))
    + moving(31, 46, "flap", 1400.0)
    + steady(46, 76, "flap", 1506.0)
    + after_move(steady(77, 107, "baseline"))
}

// The lines up to `end` seconds, without those from 31 s to 32.95 s.
fn with_loss(lines: Str, end: Int = 107) -> Text {
  all = lines.lines().map(line => "{line}\n")
  all[..620].join("") + all[660..end * 20].join("")
}

test "a thinned log gives the same table as the whole log" with scenarios {
  whole = log_lines(flap_test())
  expect whole.lines().size == 1860 and thinned(whole).count(",,\n") == 1860 - 6
  thin = each(thinned(whole), thinned(whole, whole_every: 20), thinned(whole, empty: " "))
  with_log(log_header + thin, () => {
    run_with_keys("aaa")
    expect has_flap_gain() and saved_table().count("accepted") == 3
    expected = read_file("results.csv")
    begin_again(log_header + whole)
    run_with_keys("aaa")
    expect read_file("results.csv") == expected
  })
}

test "with drag on, a thinned log gives the same table as the whole log" with scenarios {
  (whole, options) = (log_lines(flap_test(), drag_header), "--drag-target 0.2 --exchange 3")
  with_log(drag_header + thinned(whole), () => {
    run_with_keys("aaa", options)
    expect has_flap_gain() and saved_table().count("accepted") == 3
    expect saved_table().lines()[2].ends_with(",3.00,0.12,gain,3.00")
    expected = read_file("results.csv")
    begin_again(drag_header + whole)
    run_with_keys("aaa", options)
    expect read_file("results.csv") == expected
  })
}

test "a thinned log is followed live, and again after a restart" with scenarios {
  move = moving(0, 15, "flap", 1400.0)
  lines = thinned(log_lines(move + steady(15, 57, "flap", 1506.0))).lines().map(line => "{line}\n")
  only_point: List<Text> = ["flap: 1506.00 N from 15.5 to 25.45"]
  with_log(log_header, () => {
    first = start_live()
    append_text(lines[..300].join(""))
    expect shows_banner(first, "WAITING: the model is moving") and saved_statuses().is_empty()
    append_text(lines[300..540].join(""))
    expect shows_banner(first, "MOVE ON: point 1 is 1506.00 ± 0.01 N")
    quit_after(first, "")
    expect saved_spans() == only_point

    second = start_live()
    append_text(lines[540..].join(""))
    expect shows_banner(second, "MOVE ON: point 1 is 1506.00 ± 0.01 N")
    append_text("57,50,1506,1,wing\n")
    expect shows_banner(second, "WAITING: the model is moving")
    expect saved_spans() == only_point and not screen(second).contains("damaged")
  })
}

test "a name beside an empty moving begins a position, and so does moving with no name"
    with scenarios {
  samples =
    after_move(steady(1, 31, "flap", 1506.0)) + steady(31, 61, "wing", 1503.0) + steady(61, 91, "")
  with_log(log_header + thinned(log_lines(samples)).replace(",0,wing", ",,wing"), () => {
    expect troubles_of(start_watching()) == ""
    expect saved_points().map(point => "{point.position}: {point.reading.force.value}")
      == ["flap: 1506.00", "wing: 1503.00", ": 1500.00"]
  })
}

test "lines that leave moving empty before any has given it are damaged" with scenarios {
  stateless = log_lines(steady(0, 2, "flap")).replace(",0,flap", ",,")
  with_log(log_header + stateless + thinned(log_lines(steady(2, 32, "flap"))), () => {
    expect shows(start_watching(), "\n40 damaged lines")
    expect saved_spans() == ["flap: 1500.00 N from 2.5 to 12.45"]
  })
}

test "a thinned log needs no position column, but each line needs its force and speed"
    with scenarios {
  named = log_header + thinned(log_lines(after_move(steady(1, 31, "flap"))))
  with_log(named.lines().map(line => "{line.cut_last(',').0}\n").join(""), () => {
    program = start_watching()
    expect troubles_of(program) == ""
    expect saved_spans() == [": 1500.00 N from 1.5 to 11.45"]
    append_text(each("31,50,,\n", "31,,1500,\n"))
    expect shows(program, "\n1 damaged line")
  })
}

test "a move isn't averaged when the one line that tells of it is damaged" with scenarios {
  (line, damaged, span) = each(
    ("31,50,,1,flap", "1 damaged line", "46.5 to 56.45"),
    // The sample at 46 s is then the first under a new name, so it counts as part of the move.
    ("31,50,1400,?,flap", "300 damaged lines", "46.55 to 56.5"),
  )
  move = moving(31, 46, "flap", 1400.0)
  log = thinned(
    log_lines(after_move(steady(1, 31, "baseline")) + move + steady(46, 58, "flap", 1506.0))
  )
  with_log(log_header + log.replace(log_lines(move[..1]), "{line}\n"), () => {
    expect shows(start_watching(), "\n{damaged}")
    expect saved_spans() == ["baseline: 1500.00 N from 1.5 to 11.45", "flap: 1506.00 N from {span}"]
  })
}

test "losing the start of a move costs a thinned log that move, and no more" with scenarios {
  whole = log_lines(slow_move())
  (log, troubles) = each(
    (with_loss(thinned(whole)), "260 damaged lines"),
    (with_loss(whole), ""),
    (thinned(whole).replace("31.000000,50,1399.9,1,flap\n", "31"), "299 damaged lines"),
  )
  with_log(log_header + log, () => {
    run_with_keys("aaaa", troubles: troubles)
    expect has_flap_gain()
  })
}

test "after a thinned log loses the start of a move, the banner waits for moving" with scenarios {
  with_log(log_header, () => {
    program = start_live()
    append_text(with_loss(thinned(log_lines(slow_move())), end: 45))
    expect shows_banner(program, "WAITING: for the log to give `moving`")
    expect saved_statuses() == ["baseline pending"]
      and not program.terminal_output().contains("MOVE ON")
    append_text("45.000,50,,,\n")
    expect shows_banner(program, "WAITING: a line of the log can't be read")
  })
}

test "a last point is found in lines that now lack the state, but gives no signal" with scenarios {
  // The table has the false baseline that the loss would give if the state were carried over it.
  still_after_loss = log_lines(slow_move()).replace(",1,flap", ",0,baseline")
  with_log(log_header + with_loss(still_after_loss, end: 45), () => {
    run_with_keys("aaaa")
    before = saved_points()
    expect before is [_, last] and last.reading.force.value == 1400

    write_file("log.csv", log_header + with_loss(thinned(log_lines(slow_move())), end: 45))
    program = start_live()
    append_text("45.000,50,1400,0,baseline\n45.050,50,1400.1,,\n")
    expect shows(program, "SETTLING") and not program.terminal_output().contains("MOVE ON")
    expect saved_points() == before
  })
}
