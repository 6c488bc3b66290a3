// settle watch LOG RESULTS
// settle demo
//
// Says when a wind tunnel's force reading has been averaged for long enough.
import cli
import io
import printf
import screen_io { ScreenIo }
import system
import terminal
import extra/term_ui as ui
import ./app { App }
import ./demo
import ./feed
import ./results_csv
import ./results_file
import ./setup { Better, BlockLength, Exchange, Precision, Repeat, Setup, Speed, Wait }
import ./station { Station }
import ./units { Uncertainty }
import ./view
import ./watch { Watch }

// Says when a wind tunnel's force reading has been averaged for long enough.
data Options {
  speed: Speed = 50.0,        // the test speed, in m/s
  target: Uncertainty = 0.5,  // the uncertainty at which to move on, in newtons
  block: BlockLength = 0.5,   // the length of a block, in seconds
  better: Better = :more,     // whether more force is a gain, or less
  settle: Wait = 0,           // how long to wait at the start of each hold, in seconds
  repeat: Repeat = 0,         // how well runs repeat, as a 95% interval in newtons
  drag_target: Uncertainty?,  // watch drag too, and move on at this uncertainty, in newtons
  drag_repeat: Repeat?,       // how well drag repeats, as a 95% interval in newtons
  exchange: Exchange?,        // how many newtons of force a newton of drag costs
  command: Command,
}
  where drag_repeat is none or drag_target is not none, "--drag-repeat needs --drag-target",
    exchange is none or drag_target is not none, "--exchange needs --drag-target"

type Command =
  // follow the samples in LOG, and save points in RESULTS
  | watch(log: cli.File, results: cli.File)
  | demo  // try it on a made-up tunnel

Options is cli.Cli { better as "--better", command as "COMMAND" }

// Nothing else writes or removes a file.
claim never uses files except [files.read, results_file.ResultsFile.save_changes]

const tick = 100ms

// How long the program has to finish after a signal such as SIGTERM.
const time_to_stop = 5s

// Takes over the terminal and runs the view until it ends. Returns the exit code.
fn run_on_screen(show: fn(edit ui.ViewProvider)) -> u8 {
  (ending, received) = terminal.full_screen(time_to_stop, screen => with ScreenIo = screen.io() {
    ui.run_without_undo((edit provider) => show(edit provider))
  }) catch e {
    return io.report(1, "settle: can't use the terminal: {e}")
  }

  // If a signal stopped the program, it exits by that signal once main has returned.
  if received is some(signal) { Signals.exit_with_signal(signal) }
  match ending {
    :quit => 0
    :interrupted => 130  // as a shell reports Ctrl-C
  }
}

fn watch_log(log: Path, table_path: Path, setup: Setup) -> u8 {
  var desk = Station.open(log, table_path, setup) catch e {
    return refuse(match e {
      feed.Problem(problem) => "{problem}"
      results_csv.Unusable(unusable) => "can't use the results table: {unusable.reason}"
    })
  }

  // Mistakes are easier to mend now than with the wind on.
  desk.poll()
  if desk.app.link is :broken(problem) { return refuse(problem) }
  desk.save_changes()
  if desk.app.save_problem is some(problem) { return refuse("can't save the results: {problem}") }

  exit_code = run_on_screen((edit provider) => with ui.View = edit provider {
    if ui.every("poll", if desk.app.link is :catching_up { 1ms } else { tick }) {
      desk.poll()
      desk.save_changes()
    }

    view.show(edit desk.app)
  })

  desk.save_finally()
  problem = desk.app.save_problem else return exit_code
  print_table(desk.app)
  refuse("can't save the results, so they're printed above: {problem}")
}

// Nothing is saved, so the table is printed at the end.
fn run_demo(setup: Setup) -> u8 {
  var tunnel = demo.Tunnel.new(Random.below(1 << 32)), shown = App.new(Watch.new(setup))
  exit_code = run_on_screen((edit provider) => with ui.View = edit provider {
    if ui.every("demo", tick) { tunnel.run(edit shown, 0.4) }
    ui.label("Demo, at four times real speed. The model moves once you accept or reject.")
    view.show(edit shown)
  })

  if not shown.points().is_empty() { print_table(shown) }
  exit_code
}

fn print_table(shown: App) {
  for line in results_csv.encode(shown.watch.results, shown.watch.setup).lines() {
    Console.print(printf.replace_control_chars(line))
  }
}

fn refuse(reason: Str) -> u8 { io.report(1, "settle: {system.unquoted_line(reason)}") }

fn main() -> u8 {
  options = cli.read<Options>("settle") catch e { return cli.report(e) }
  setup = Setup {
    speed: options.speed,
    block: options.block,
    better: options.better,
    settle: options.settle,
    force: Precision { target: options.target, repeat: options.repeat },
    drag: options.drag_target.map(target => Precision {
      target,
      repeat: options.drag_repeat else 0,
    }),
    exchange: options.exchange,
  }

  match options.command {
    :watch(log, table_file) => watch_log(log.path(), table_file.path(), setup)
    :demo => run_demo(setup)
  }
}
