// These tests run the real main on a simulated machine, so waiting takes no time.
import extra/tui
import server/scenarios { HostProcess, becomes_true, run_command, start_command, write_file }
import ./helpers { log_header, log_lines, short_test }

fn screen(program: HostProcess) -> Text {
  var pane = tui.Pane.new(80, 24, 0)
  _ = pane.push(program.terminal_output().bytes)
  pane.frame(0).text()
}

fn shows(program: HostProcess, text: Str) -> Bool {
  becomes_true(5s, () => screen(program).contains(text))
}

fn start_watching() -> HostProcess { start_command("watch log.csv", has_terminal: true) }

// A machine whose log has the first `count` samples of the short test.
fn with_log(count: Size, story: fn()) {
  scenarios.run(main, autostart: false, () => {
    write_file("log.csv", log_header + log_lines(short_test()[..count]))
    story()
  })
}

fn append_to_log(from: Size, to: Size) {
  scenarios.main_host()
    .edit_disk(disk => disk.files["log.csv"].extend(log_lines(short_test()[from..to])))
}

test "the screen follows the log as it grows, and says when it stops" with scenarios {
  with_log(50, () => {
    program = start_watching()
    expect shows(program, "SETTLING")
    append_to_log(50, 150)
    expect shows(program, "MOVE ON")
    expect shows(program, "no samples for 2 s") and not screen(program).contains("MOVE ON")
    append_to_log(150, 205)
    expect shows(program, "the model is moving")
    program.type_text("q")
    expect program.wait_for_exit(1s) == 0
  })
}

test "Ctrl-C isn't a success" with scenarios {
  with_log(50, () => {
    program = start_watching()
    expect shows(program, "SETTLING")
    program.type_text("\x03")
    expect program.wait_for_exit(1s) == 130
  })
}

test "it says why it can't start" with scenarios {
  with_log(50, () => {
    write_file("other.csv", "a,b\n")
    for (arguments, code, reason) in [
      ("watch log.csv", 1, "can't use the terminal"),
      ("watch nothing.csv", 1, "can't read the log"),
      ("watch other.csv", 1, "no time_s column"),
      ("watch log.csv --speed 0", 2, "--speed"),
      ("watch log.csv --target 0", 2, "--target"),
      ("watch log.csv --block 0", 2, "--block"),
    ] {
      outcome = run_command(arguments)
      expect outcome.exit_code == code and outcome.stderr.contains(reason)
    }
  })
}
