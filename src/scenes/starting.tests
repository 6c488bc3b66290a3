// Starting and stopping the program, and its demo.
import server/scenarios { run_command, start_command, write_file }
import ../helpers { short_test, whole_log }
import ../main { quit_after, screen, shows, start_watching, with_log, with_machine }

test "the program says why it can't start" with scenarios {
  with_log(whole_log(short_test()[..100]), () => {
    write_file("other.csv", "a,b\n")
    for (arguments, code, reason) in [
      ("watch log.csv results.csv", 1, "can't use the terminal"),
      ("watch nothing.csv results.csv", 1, "can't read the log"),
      ("watch other.csv results.csv", 1, "no time_s column"),
      ("watch log.csv other.csv", 1, "doesn't have the columns"),
      ("watch log.csv .", 1, "it isn't an ordinary file"),
      ("watch log.csv log.csv", 1, "it's the log itself"),
      ("watch log.csv nowhere/results.csv", 1, "can't save the results"),
      ("watch log.csv results.csv --speed 0", 2, "--speed"),
      ("watch log.csv results.csv --target 0", 2, "--target"),
      ("watch log.csv results.csv --block 0", 2, "--block"),
      ("watch log.csv results.csv --settle -1", 2, "--settle"),
      ("watch log.csv results.csv --settle soon", 2, "--settle"),
      ("watch log.csv results.csv --repeat -1", 2, "--repeat"),
      ("watch log.csv results.csv --repeat NaN", 2, "--repeat"),
      ("watch log.csv results.csv --drag-target 0.2", 1, "no drag_n column"),
      ("watch log.csv results.csv --drag-target 0", 2, "--drag-target"),
      ("watch log.csv results.csv --drag-target 0.2 --drag-repeat -1", 2, "--drag-repeat"),
      ("watch log.csv results.csv --drag-target 0.2 --exchange 0", 2, "--exchange"),
      ("watch log.csv results.csv --drag-target 0.2 --exchange 1000.01", 2, "--exchange"),
      ("watch log.csv results.csv --drag-target 0.2 --exchange 2.995", 2, "--exchange"),
      ("watch log.csv results.csv --exchange 3", 2, "--exchange needs --drag-target"),
      ("watch log.csv results.csv --drag-repeat 0", 2, "--drag-repeat needs --drag-target"),
      ("demo --exchange 3", 2, "--exchange needs --drag-target"),
    ] {
      outcome = run_command(arguments)
      expect outcome.exit_code == code and outcome.stderr.contains(reason)
    }
  })
}

test "Ctrl-C isn't a success" with scenarios {
  with_log(whole_log(short_test()[..100]), () => {
    program = start_watching()
    expect shows(program, "Settling Watch")
    program.type_text("\x03")
    expect program.wait_for_exit(1s) == 130
  })
}

test "the demo takes a point, and prints its table at the end" with scenarios {
  with_machine(() => {
    program = start_command("demo --target 2", has_terminal: true)
    scenarios.wait(15s)
    expect shows(program, "MOVE ON")
    quit_after(program, "a")
    expect program.terminal_output().contains("1,baseline,true,accepted,")
  })
}

test "the demo makes up a drag" with scenarios {
  with_machine(() => {
    program = start_command("demo --target 2 --drag-target 1 --exchange 3", has_terminal: true)
    scenarios.wait(15s)
    expect shows(program, "MOVE ON") and screen(program).contains(" N, drag ")
    quit_after(program, "a")
    expect program.terminal_output().contains(",net_verdict,exchange")
      and program.terminal_output().contains("1,baseline,true,accepted,")
  })
}
