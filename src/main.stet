// settle watch LOG
//
// Says when a wind tunnel's force reading has been averaged for long enough.
import cli
import io
import screen_io { ScreenIo }
import system
import terminal
import extra/term_ui as ui
import ./setup { Better, BlockLength, Setup, Speed }
import ./station { Station }
import ./units { Uncertainty }
import ./view

// Says when a wind tunnel's force reading has been averaged for long enough.
data Options {
  speed: Speed = 50.0,        // the test speed, in m/s
  target: Uncertainty = 0.5,  // the uncertainty at which to move on, in newtons
  block: BlockLength = 0.5,   // the length of a block, in seconds
  better: Better = :more,     // whether more force is a gain, or less
  command: Command,
}

type Command =
  | watch(log: cli.File)  // follow the samples in LOG

Options is cli.Cli { better as "--better", command as "COMMAND" }

const tick = 100ms

// How long the program has to finish after a signal such as SIGTERM.
const time_to_stop = 5s

// Takes over the terminal and runs the view until it ends. Returns the exit code.
fn run_on_screen(show: fn(edit ui.ViewProvider)) -> u8 {
  (ending, received) = terminal.full_screen(time_to_stop, screen => with ScreenIo = screen.io() {
    ui.run_without_undo((edit provider) => show(edit provider))
  }) catch e {
    return io.report(1, "settle: can't use the terminal: {e}")
  }

  // If a signal stopped the program, it exits by that signal once main has returned.
  if received is some(signal) { Signals.exit_with_signal(signal) }
  match ending {
    :quit => 0
    :interrupted => 130  // as a shell reports Ctrl-C
  }
}

fn watch_log(log: Path, setup: Setup) -> u8 {
  var desk = Station.open(log, setup) catch problem { return refuse("{problem}") }
  desk.poll()
  if desk.app.link is :broken(problem) { return refuse(problem) }

  run_on_screen((edit provider) => with ui.View = edit provider {
    if ui.every("poll", if desk.app.link is :catching_up { 1ms } else { tick }) { desk.poll() }
    view.show(edit desk.app)
  })
}

fn refuse(reason: Str) -> u8 { io.report(1, "settle: {system.unquoted_line(reason)}") }

fn main() -> u8 {
  options = cli.read<Options>("settle") catch e { return cli.report(e) }
  setup = Setup {
    speed: options.speed,
    target: options.target,
    block: options.block,
    better: options.better,
  }

  match options.command {
    :watch(log) => watch_log(log.path(), setup)
  }
}
