// When MOVE ON is shown, and what the banner says until then.
import server/scenarios { HostProcess }
import ../helpers {
  about, after_move, buffeted, drag_header, falling_to, log_header, log_lines, shaped, short_test,
  steady, swinging, whole_log,
}
import ../main {
  append_text, quit_after, saved_table, screen, shows, shows_banner, start_live, start_watching,
  with_log,
}
import ../samples { Sample }

fn shows_rejection(program: HostProcess) -> Bool {
  shows(program, "point 1 is rejected · m measures again")
    and not screen(program).contains("MOVE ON")
}

test "the screen follows the log as it grows, and says when it stops" with scenarios {
  with_log(whole_log(short_test()[..80]), () => {
    program = start_live()
    append_text(log_lines(short_test()[80..100]))
    expect shows(program, "SETTLING")
    append_text(log_lines(short_test()[100..300]))
    expect shows(program, "MOVE ON")
    expect shows(program, "no samples for 2 s") and not screen(program).contains("MOVE ON")
    append_text(log_lines(short_test()[300..410]))
    expect shows(program, "the model is moving")
    quit_after(program, "")
  })
}

test "one line that could hide a move takes the signal away, and says why" with scenarios {
  (line, reason) = each(
    ("15.0,50,1500,1,baseline", "the model is moving"),
    ("15.0,50,1500,0,wing", "the model is moving"),
    ("15.0,47,1500,0,baseline", "the air isn't at the test speed, 50 m/s"),
    ("15.5,50,1500,0,baseline", "samples are more than a block (0.5 s) apart"),
    ("14.8,50,1500,0,baseline", "the log's clock has gone back"),
    ("15.0,50,1500,?,baseline", "a line of the log can't be read"),
  )
  with_log(whole_log(short_test()[..80]), () => {
    program = start_live()
    append_text(log_lines(short_test()[80..300]))
    expect shows(program, "MOVE ON")
    append_text("{line}\n")
    expect shows(program, reason) and not screen(program).contains("MOVE ON")
  })
}

test "a log that has stopped never gives the signal" with scenarios {
  with_log(whole_log(short_test()[..300]), () => {
    program = start_watching()
    expect shows(program, "NO DATA") and not program.terminal_output().contains("MOVE ON")
  })
}

test "a log that takes several turns to read gives no signal until it grows" with scenarios {
  with_log(whole_log(steady(0, 1001)), () => {
    program = start_watching()
    expect shows(program, "NO DATA") and not program.terminal_output().contains("MOVE ON")
    append_text(log_lines(steady(1001, 1002)))
    expect shows(program, "MOVE ON")
  })
}

test "the signal waits for the target and the block that were asked for" with scenarios {
  (options, expected) = each(
    ("", "± 1.45 N, needs ± 0.50"),
    ("--target 1.44", "± 1.45 N, needs ± 1.44"),
    ("--target 1.45", "MOVE ON"),
    ("--target 1.45 --block 0.6", "SETTLING"),
  )
  with_log(log_header, () => {
    program = start_live(options)
    append_text(log_lines(shaped(0, 11, "wing", buffeted)))
    expect shows(program, expected) and not screen(program).contains("Cut short")
  })
}

test "the banner names a force or drag that's still falling, and the signal waits for it"
    with scenarios {
  (name, hold) = each(
    ("drag", after_move(shaped(1, 81, "wing", t => about(1500.0, t), t => falling_to(500.0, t)))),
    ("force", after_move(shaped(1, 81, "wing", t => falling_to(1500.0, t)))),
  )
  with_log(drag_header, () => {
    program = start_live("--drag-target 0.2")
    append_text(log_lines(hold[..321], drag_header))
    expect shows_banner(
      program,
      "SETTLING: held 15 s, and the {name} is not yet steady for long enough",
    )
    expect not program.terminal_output().contains("MOVE ON")
    if each(true, false) {
      append_text(log_lines(hold[321..], drag_header))
      expect shows_banner(program, "MOVE ON: point 1 is 1500.00 ± 0.01 N, drag 500.00 ± 0.01 N")
    } else {
      append_text(log_lines([Sample { ..hold[321], is_moving: true }], drag_header))
      expect shows(program, "1 hold ended unsettled")
      expect saved_table().lines().size == 1
    }
  })
}

test "a drag that misses its target gives no signal, and the point is cut short" with scenarios {
  hold = after_move(shaped(1, 16, "wing", t => about(1500.0, t), t => swinging(500.0, t)))
  with_log(drag_header, () => {
    program = start_live("--drag-target 0.2")
    append_text(log_lines(hold, drag_header))
    expect shows_banner(
      program,
      "AVERAGING: drag ± 0.40 N, needs ± 0.20 · held 14 s, first 1 s discarded",
    )
    append_text("16,50,1500,500,1,wing\n")
    expect shows(program, "Cut short at 14 s.")
      and not program.terminal_output().contains("MOVE ON")
  })
}

test "a rejected point has no signal, even after a restart, until it's taken back" with scenarios {
  with_log(log_header, () => {
    first = start_live()
    append_text(log_lines(after_move(steady(1, 15, "flap"))))
    expect shows(first, "MOVE ON")
    first.type_text("r")
    expect shows_rejection(first)
    quit_after(first, "")

    second = start_live()
    append_text(log_lines(steady(15, 16, "flap")))
    expect shows_rejection(second) and not second.terminal_output().contains("MOVE ON")
    second.type_text("\x1b[A" + each("u", "a"))
    expect shows(second, "MOVE ON")
  })
}
