// Reads the lines of a sample log, which is a CSV file with a header.
import csv
import ./units { Quantity, Seconds, Time }

// In newtons. It's far beyond any balance, and keeps the sums of a comparison in range.
const max_force = 1_000_000.0

// Data systems seldom quote a name such as gurney 1/2", and may put a space after each comma.
const leniency = csv.Leniency { quotes: :allow_bare, trim_around_quotes: true }

// What may surround a number's significant digits.
const padding = ascii_set("+-0.")

const required_names: [Str] = ["time_s", "speed_mps", "force_n", "moving"]

const drag_name = "drag_n"

pub data Sample {
  time: Time,
  speed: F64,
  force: F64,
  // It's only read if drag is watched, and nothing depends on it otherwise.
  drag: F64 = 0.0,
  is_moving: Bool,
  position: Text,
}

pub fn Sample.value_of(self, quantity: Quantity) -> F64 {
  claim identical(result, if quantity == :drag { @drag } else { @force })

  match quantity {
    :force => @force
    :drag => @drag
  }
}

// What a line says about the model, which the next line may leave out.
pub data ModelState { is_moving: Bool, position: Text }

// What the lines so far leave for the next one.
pub data Trail {
  // It's none if that isn't known, and then a line has to give `moving`.
  model: ModelState? = none,
  // The last that could be read, even from a damaged line.
  time: Time? = none,
}

pub type Line =
  | sample(Sample)
  // It's damaged only because the model's state isn't known, so its sample is marked as moving.
  | stateless(Sample)
  | damaged

// Where each value is in a line, and how many cells a line has.
pub type Columns {
  time: Size,
  speed: Size,
  force: Size,
  drag: Size?,
  moving: Size,
  position: Size?,
  count: Size,
  header: List<u8>,
}

pub data MissingColumn { name: Text }

pub fn Columns.from_header(line: [u8], reads_drag: Bool = false) -> Columns {
  header = line.strip_prefix("\u{feff}") else line
  names = split_cells(header) else []
  Columns {
    time: required_column(names, "time_s"),
    speed: required_column(names, "speed_mps"),
    force: required_column(names, "force_n"),
    drag: if reads_drag { required_column(names, drag_name) } else { none },
    moving: required_column(names, "moving"),
    position: find_column(names, "position"),
    count: names.size,
    header,
  }
}

pub fn is_comment(line: [u8]) -> Bool {
  (line.strip_prefix("\u{feff}") else line).trim_start().starts_with("#")
}

// Whether a line is a header, if it comes where a sample with `columns` was expected.
pub fn is_header(line: [u8], columns: Columns?, reads_drag: Bool) -> Bool {
  if is_comment(line) { return false }

  // A header may follow half a line that left a quote open.
  cells =
    split_cells(line) else line.utf8_lossy().replace(`"`, "").split(',').map(cell => Text(cell))
  if columns is some(expected) and expected.fits_sample(cells) { return false }

  // One name isn't enough, since a position may be called "moving".
  count_names(cells, reads_drag) >= 2
}

// Whether these are a sample's cells, however damaged. Its position and its ignored cells may say
// anything, so they aren't looked at.
fn Columns.fits_sample(self, cells: [Text]) -> Bool {
  if cells.size != @count { return false }
  var values: List<Text> = [cells[@time], cells[@speed], cells[@force], cells[@moving]]
  if @drag is some(at) { values.push(cells[at]) }
  count_names(values, @drag is not none) == 0
    and values.any(value => value.is_blank() or value.trim().to_float() is not none)
}

// How many of the required columns are named.
fn count_names(cells: [Text], reads_drag: Bool) -> Int {
  found = required_names.count(name => find_column(cells, name) is not none)
  if reads_drag and find_column(cells, drag_name) is not none { found + 1 } else { found }
}

// Whether the line is this header again, perhaps after half a sample that a crash left.
pub fn Columns.is_repeated_by(self, line: [u8]) -> Bool {
  before = line.strip_suffix(@header) else return false
  adds_columns = before.ends_with(",") and before.split(',').all(cell => cell.to_float() is none)
  not adds_columns
}

// `trail` goes from the line before to this one, even if it's damaged. `block` is the longest time
// that the model's state is carried across.
pub fn Columns.read(self, line: [u8], edit trail: Trail, block: Seconds) -> Line {
  // The state is the line's own if it gives `moving`, and otherwise comes from the line before.
  claim if trail.model is some(now) {
    @cells_of(line) is some(cells)
      and follows(now, (old trail).model, cells[@moving].trim(), @position_in(cells))
  }

  // It's never carried across a gap or a step back from the last time that could be read.
  claim if @cells_of(line) is some(cells) and read_time(cells[@time]) is some(time) {
    trail.time == some(time)
      and if cells[@moving].trim() == "" and trail.model is not none {
        if (old trail).time is some(last) { last <= time <= last + block }
      }
  } else {
    trail.time == (old trail).time
  }

  // A sample has that state, and its numbers are all from its own line.
  claim if result is :sample(sample) {
    trail.model == some(ModelState { is_moving: sample.is_moving, position: sample.position })
      and @cells_of(line) is some(cells)
      and read_time(cells[@time]) == some(sample.time)
      and read_number(cells[@speed]) == some(sample.speed)
      and read_force(cells[@force]) == some(sample.force)
      and if @drag is some(at) { read_force(cells[at]) == some(sample.drag) }
  }

  // Leaving `moving` empty costs a sample only if the state isn't known, or after such a break.
  claim if @cells_of(line) is some(cells) and cells[@moving].trim() == "" {
    (result is not :damaged)
      == (read_time(cells[@time]) is not none
        and read_number(cells[@speed]) is not none
        and read_force(cells[@force]) is not none
        and if @drag is some(at) { read_force(cells[at]) is not none })
  }

  claim if result is :stateless(sample) {
    @cells_of(line) is some(cells)
      and cells[@moving].trim() == ""
      and read_time(cells[@time]) == some(sample.time)
      and ((old trail).model is none
        or ((old trail).time is some(last) and (sample.time < last or sample.time > last + block)))
  }

  // A line that can't be made out may have said that the model was moving.
  var before = trail.model.take()
  cells = @cells_of(line) else return :damaged

  // So may one that was lost, or was cut off in its time and has run into this one.
  time = read_time(cells[@time])
  if time is some(now) {
    if trail.time is some(last) and not (0 <= now - last <= block) { before = none }
    trail.time = now
  } else if not cells[@time].is_blank() {
    before = none
  }

  moving = cells[@moving].trim()
  trail.model = next_state(before, moving, @position_in(cells))
  numbers = @numbers_in(cells, time) else return :damaged
  if trail.model is some(state) {
    return :sample(Sample { ..numbers, is_moving: state.is_moving, position: state.position })
  }

  if moving.is_empty() { :stateless(numbers) } else { :damaged }
}

// Returns none for a comment, or a line with the wrong number of cells.
fn Columns.cells_of(self, line: [u8]) -> List<Text>? {
  claim result
    == if not is_comment(line) and split_cells(line) is some(cells) and cells.size == @count {
      some(cells)
    } else {
      none
    }

  if is_comment(line) { return none }
  cells = try split_cells(line)
  if cells.size == @count { cells } else { none }
}

// Returns none if a number is missing or out of range. The model is taken to be moving.
fn Columns.numbers_in(self, cells: [Text], time: Time?) -> Sample? {
  Sample {
    time: try time,
    speed: try read_number(cells[@speed]),
    force: try read_force(cells[@force]),
    drag: if @drag is some(at) { try read_force(cells[at]) } else { 0.0 },
    is_moving: true,
    position: "",
  }
}

fn Columns.position_in(self, cells: [Text]) -> Str {
  if @position is some(at) { cells[at].trim() } else { "" }
}

// Whether `now` is what a line with these two cells says, after one whose state was `before`.
spec fn follows(now: ModelState, before: ModelState?, moving: Str, position: Str) -> Bool {
  if moving == "" {
    before is some(was)
      and now.is_moving == was.is_moving
      and now.position == (if position == "" { was.position } else { position })
  } else {
    read_flag(moving.lower_ascii()) == some(now.is_moving) and now.position == position
  }
}

fn next_state(take before: ModelState?, moving: Str, position: Str) -> ModelState? {
  claim if result is some(now) { follows(now, old before, moving, position) }
  claim (result is none)
    == if moving == "" { old before is none } else { read_flag(moving.lower_ascii()) is none }

  if not moving.is_empty() {
    return ModelState { is_moving: try read_flag(moving.lower_ascii()), position }
  }

  var state = try before
  if not position.is_empty() { state.position = position }
  state
}

// Each line is split by itself, so that a stray quote can't swallow the lines after it.
fn split_cells(line: [u8]) -> List<Text>? {
  text = line.trim().utf8() else return split_cells(Text.from_latin1(line))

  // Few lines need repair, and it would slow the reading of a long log by half.
  rows = csv.rows(text, ',') catch _ {
    csv.rows(csv.repair(text, ',', leniency), ',') catch _ { return none }
  }

  if rows.size == 1 { rows[0] } else { none }
}

fn find_column(names: [Text], name: Str) -> Size? {
  names.find_where(cell => cell.trim().equals_no_case_ascii(name))
}

fn required_column(names: [Text], name: Str) -> Size {
  find_column(names, name) else fail MissingColumn { name }
}

fn read_number(cell: Str) -> F64? {
  number = try cell.trim().to_float()
  if number.is_finite() { number } else { none }
}

fn read_time(cell: Str) -> Time? {
  Time.of(try Seconds.from_float(try read_number(cell), :half_even))
}

fn read_force(cell: Str) -> F64? {
  force = try read_number(cell)
  if force.abs() > max_force { none } else { force }
}

table read_flag(cell: Str) -> Bool? {
  "1" or "true"  => true
  "0" or "false" => false
  else           => read_numeric_flag(cell)
}

// The digits are looked at too, since a float rounds 1e-999 to 0.
fn read_numeric_flag(cell: Str) -> Bool? {
  number = try read_number(cell)
  (mantissa, _) = cell.cut('e')
  match mantissa.trim_chars(padding) {
    "" => false
    "1" if number == 1.0 => true
    else => none
  }
}
