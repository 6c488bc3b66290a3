// Reads the cells of one line of a log, by the columns that a header names. Nothing here depends on
// the lines before it.
import csv
import ./samples { Numbers }
import ./units { Seconds, Time }

// In newtons. It's far beyond any balance, and keeps the sums of a comparison in range.
const max_force = 1_000_000.0

// Data systems seldom quote a name such as gurney 1/2", and may put a space after each comma.
const leniency = csv.Leniency { quotes: :allow_bare, trim_around_quotes: true }

// What may surround a number's significant digits.
const padding = ascii_set("+-0.")

const required_names: [Str] = ["time_s", "speed_mps", "force_n", "moving"]

const drag_name = "drag_n"

pub type Cell<T> = given(T) | empty | garbled

// What a line says by itself, if it has the right number of cells.
pub data Row {
  time: Cell<Time>,
  // It's none if any of them is missing or out of range.
  numbers: Numbers?,
  moving: Cell<Bool>,
  position: Text,
}

// Where each value is in a line, and how many cells a line has.
pub type Columns {
  time: Size,
  speed: Size,
  force: Size,
  drag: Size?,
  moving: Size,
  position: Size?,
  count: Size,
  header: List<u8>,
}

pub data MissingColumn { name: Text }

pub fn Columns.from_header(line: [u8], reads_drag: Bool = false) -> Columns {
  header = line.strip_prefix("\u{feff}") else line
  names = split_cells(header) else []
  Columns {
    time: required_column(names, "time_s"),
    speed: required_column(names, "speed_mps"),
    force: required_column(names, "force_n"),
    drag: if reads_drag { required_column(names, drag_name) } else { none },
    moving: required_column(names, "moving"),
    position: find_column(names, "position"),
    count: names.size,
    header,
  }
}

pub fn is_comment(line: [u8]) -> Bool {
  (line.strip_prefix("\u{feff}") else line).trim_start().starts_with("#")
}

// Whether a line is a header, if it comes where a sample with `columns` was expected.
pub fn is_header(line: [u8], columns: Columns?, reads_drag: Bool) -> Bool {
  if is_comment(line) { return false }

  // A header may follow half a line that left a quote open.
  cells =
    split_cells(line) else line.utf8_lossy().replace(`"`, "").split(',').map(cell => Text(cell))
  if columns is some(expected) and expected.fits_sample(cells) { return false }

  // One name isn't enough, since a position may be called "moving".
  count_names(cells, reads_drag) >= 2
}

// Whether these are a sample's cells, however damaged. Its position and its ignored cells may say
// anything, so they aren't looked at.
fn Columns.fits_sample(self, cells: [Text]) -> Bool {
  if cells.size != @count { return false }
  var values: List<Text> = [cells[@time], cells[@speed], cells[@force], cells[@moving]]
  if @drag is some(at) { values.push(cells[at]) }
  count_names(values, @drag is not none) == 0
    and values.any(value => value.is_blank() or value.trim().to_float() is not none)
}

// How many of the required columns are named.
fn count_names(cells: [Text], reads_drag: Bool) -> Int {
  found = required_names.count(name => find_column(cells, name) is not none)
  if reads_drag and find_column(cells, drag_name) is not none { found + 1 } else { found }
}

// Whether the line is this header again, perhaps after half a sample that a crash left.
pub fn Columns.is_repeated_by(self, line: [u8]) -> Bool {
  before = line.strip_suffix(@header) else return false
  adds_columns = before.ends_with(",") and before.split(',').all(cell => cell.to_float() is none)
  not adds_columns
}

// Returns none for a comment, or a line with the wrong number of cells.
pub fn Columns.row_of(self, line: [u8]) -> Row? {
  claim (result is none) == (@cells_of(line) is none)

  claim if result is some(row) and @cells_of(line) is some(cells) {
    row.position == @position_in(cells)
      and match row.time {
        :given(time) => read_time(cells[@time]) == some(time)
        :empty | :garbled => read_time(cells[@time]) is none
      }
      and match row.moving {
        :given(is_moving) => cells[@moving].trim() != ""
          and read_flag(cells[@moving].trim().lower_ascii()) == some(is_moving)
        :empty => cells[@moving].trim() == ""
        :garbled =>
          cells[@moving].trim() != "" and read_flag(cells[@moving].trim().lower_ascii()) is none
      }
  }

  // It has numbers just when all of them can be read, and each is from its own cell.
  claim if result is some(row) and @cells_of(line) is some(cells) {
    if row.numbers is some(numbers) {
      row.time == :given(numbers.time)
        and read_number(cells[@speed]) == some(numbers.speed)
        and read_force(cells[@force]) == some(numbers.force)
        and if @drag is some(at) { read_force(cells[at]) == some(numbers.drag) }
    } else {
      read_time(cells[@time]) is none
        or read_number(cells[@speed]) is none
        or read_force(cells[@force]) is none
        or (@drag is some(at) and read_force(cells[at]) is none)
    }
  }

  cells = try @cells_of(line)
  time = read_time(cells[@time])
  moving = cells[@moving].trim()
  Row {
    time: if time is some(found) {
      :given(found)
    } else if cells[@time].is_blank() {
      :empty
    } else {
      :garbled
    },
    numbers: @numbers_in(cells, time),
    moving: if moving.is_empty() {
      :empty
    } else if read_flag(moving.lower_ascii()) is some(flag) {
      :given(flag)
    } else {
      :garbled
    },
    position: @position_in(cells),
  }
}

fn Columns.cells_of(self, line: [u8]) -> List<Text>? {
  claim result
    == if not is_comment(line) and split_cells(line) is some(cells) and cells.size == @count {
      some(cells)
    } else {
      none
    }

  if is_comment(line) { return none }
  cells = try split_cells(line)
  if cells.size == @count { cells } else { none }
}

fn Columns.numbers_in(self, cells: [Text], time: Time?) -> Numbers? {
  Numbers {
    time: try time,
    speed: try read_number(cells[@speed]),
    force: try read_force(cells[@force]),
    drag: if @drag is some(at) { try read_force(cells[at]) } else { 0.0 },
  }
}

fn Columns.position_in(self, cells: [Text]) -> Str {
  if @position is some(at) { cells[at].trim() } else { "" }
}

// Each line is split by itself, so that a stray quote can't swallow the lines after it.
fn split_cells(line: [u8]) -> List<Text>? {
  text = line.trim().utf8() else return split_cells(Text.from_latin1(line))

  // Few lines need repair, and it would slow the reading of a long log by half.
  var rows = csv.rows(text, ',') catch _ {
    csv.rows(csv.repair(text, ',', leniency), ',') catch _ { return none }
  }

  // Indexing would copy every cell.
  if rows.size == 1 { rows.pop() } else { none }
}

fn find_column(names: [Text], name: Str) -> Size? {
  names.find_where(cell => cell.trim().equals_no_case_ascii(name))
}

fn required_column(names: [Text], name: Str) -> Size {
  find_column(names, name) else fail MissingColumn { name }
}

fn read_number(cell: Str) -> F64? {
  number = try cell.trim().to_float()
  if number.is_finite() { number } else { none }
}

fn read_time(cell: Str) -> Time? {
  Time.of(try Seconds.from_float(try read_number(cell), :half_even))
}

fn read_force(cell: Str) -> F64? {
  force = try read_number(cell)
  if force.abs() > max_force { none } else { force }
}

table read_flag(cell: Str) -> Bool? {
  "1" or "true"  => true
  "0" or "false" => false
  else           => read_numeric_flag(cell)
}

// The digits are looked at too, since a float rounds 1e-999 to 0.
fn read_numeric_flag(cell: Str) -> Bool? {
  number = try read_number(cell)
  (mantissa, _) = cell.cut('e')
  match mantissa.trim_chars(padding) {
    "" => false
    "1" if number == 1.0 => true
    else => none
  }
}
