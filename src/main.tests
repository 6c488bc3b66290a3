// The helpers for the tests in scenes/, which run the real main on a simulated machine. Waiting
// takes no time there.
import extra/tui
import server/scenarios { HostProcess, becomes_true, read_file, start_command, write_file }
import ./results { Point }

// The machine and its log

pub fn with_machine(story: fn()) { scenarios.run(main, autostart: false, () => story()) }

pub fn with_log(log: Str, story: fn()) {
  with_machine(() => {
    write_file("log.csv", log)
    story()
  })
}

pub fn append_text(text: Str) {
  scenarios.main_host().edit_disk(disk => disk.files["log.csv"].extend(text))
}

// Replaces the log, and empties the table.
pub fn begin_again(log: Str) {
  write_file("log.csv", log)
  write_file("results.csv", "")
}

// Starting and stopping

pub fn start_watching(options: Str = "") -> HostProcess {
  start_command("watch log.csv results.csv {options}", has_terminal: true)
}

// Returns once the log has been read, so whatever is added to it then can give the signal.
pub fn start_live(options: Str = "") -> HostProcess {
  program = start_watching(options)
  expect shows(program, "for the log to grow")
  program
}

pub fn quit_after(program: HostProcess, keys: Str) {
  program.type_text("{keys}q")
  expect program.wait_for_exit(1s) == 0
}

// Reads the log as it is, checks the screen's count of what went wrong, types the keys and quits.
pub fn run_with_keys(keys: Str, options: Str = "", troubles: Str = "") {
  program = start_watching(options)
  expect troubles_of(program) == troubles
  quit_after(program, keys)
}

// The screen

pub fn screen(program: HostProcess) -> Text {
  var pane = tui.Pane.new(80, 24, 0)
  _ = pane.push(program.terminal_output().bytes)
  pane.frame(0).text()
}

pub fn shows(program: HostProcess, text: Str) -> Bool {
  becomes_true(5s, () => screen(program).contains(text))
}

// The row is given with one space between its cells.
pub fn shows_row(program: HostProcess, row: Str) -> Bool {
  becomes_true(5s, () => screen(program).words().list().join(" ").contains(row))
}

// The banner is given as its title, a colon and its second row.
pub fn shows_banner(program: HostProcess, banner: Str) -> Bool {
  becomes_true(5s, () => {
    rows = screen(program).lines().map(row => Text(row.trim()))
    title = rows.find_where(row => row == row.upper_ascii()) else panic("the banner has a title")
    "{rows[title]}: {rows[title + 1]}" == banner
  })
}

// The screen's count of what went wrong, once the log has stopped. It's empty if nothing did.
pub fn troubles_of(program: HostProcess) -> Text {
  expect shows(program, "NO DATA")
  screen(program)
    .lines()
    .filter(row => ["damaged line", "stuck hold", "unsettled"].any(word => row.contains(word)))
    .map(row => row.trim())
    .join("")
}

// The saved table

// It's without the quotes that a row with a minus sign gets.
pub fn saved_table() -> Text {
  (read_file("results.csv") else panic("it's saved at the start")).replace(`"`, "")
}

// This is for a table without drag, as are the next two.
pub fn saved_points() -> List<Point> {
  all = results_csv.decode(read_file("results.csv") else "", Setup {}) catch e {
    panic("{e.reason}")
  }

  all.points
}

pub fn saved_statuses() -> List<Text> {
  saved_points().map(point => "{point.position} {point.status}")
}

pub fn saved_spans() -> List<Text> {
  saved_points().map(point => {
    reading = point.reading
    "{point.position}: {reading.force.value} N from {F64(reading.from)} to {F64(reading.to)}"
  })
}

// Whether the table has three points, of which the flap is a bracketed gain of 6.00 ± 0.03 N.
pub fn has_flap_gain() -> Bool {
  saved_table().lines() is [_, _, flap, _]
    and flap.starts_with("2,flap,false,accepted,1506.00,0.01,1500.00,0.00,6.00,0.03,gain,bracketed")
}
