// Reads the lines of a sample log, which is a CSV file with a header.
import csv
import ./units { Seconds, Time }

// In newtons. It's far beyond any balance, and keeps the sums of a comparison in range.
const max_force = 1_000_000.0

pub data Sample { time: Time, speed: F64, force: F64, is_moving: Bool, position: Text }

// Where each value is in a line, and how many cells a line has.
pub type Columns {
  time: Size,
  speed: Size,
  force: Size,
  moving: Size,
  position: Size?,
  count: Size,
}

pub data MissingColumn { name: Text }

pub fn Columns.from_header(line: [u8]) -> Columns {
  names = split_cells(line.strip_prefix("\u{feff}") else line) else []
  Columns {
    time: required_column(names, "time_s"),
    speed: required_column(names, "speed_mps"),
    force: required_column(names, "force_n"),
    moving: required_column(names, "moving"),
    position: find_column(names, "position"),
    count: names.size,
  }
}

// Returns none for a line that's damaged or has a value out of range.
pub fn Columns.read(self, line: [u8]) -> Sample? {
  cells = try split_cells(line)
  if cells.size != @count { return none }

  time = try Time.of(try Seconds.from_float(try read_number(cells[@time]), :half_even))
  force = try read_number(cells[@force])
  if force.abs() > max_force { return none }

  Sample {
    time,
    speed: try read_number(cells[@speed]),
    force,
    is_moving: try read_flag(cells[@moving].trim().lower_ascii()),
    position: if @position is some(at) { cells[at].trim() } else { "" },
  }
}

// Each line is split by itself, so that a stray quote can't swallow the lines after it.
fn split_cells(line: [u8]) -> List<Text>? {
  text = try line.utf8()
  rows = csv.rows(text, ',') catch _ { return none }
  if rows.size == 1 { rows[0] } else { none }
}

fn find_column(names: [Text], name: Str) -> Size? {
  names.find_where(cell => cell.trim().equals_no_case_ascii(name))
}

fn required_column(names: [Text], name: Str) -> Size {
  find_column(names, name) else fail MissingColumn { name }
}

fn read_number(cell: Str) -> F64? {
  number = try cell.trim().to_float()
  if number.is_finite() { number } else { none }
}

table read_flag(cell: Str) -> Bool? {
  "1" or "true"  => true
  "0" or "false" => false
  else           => none
}
