// Says what each line of a log is, and keeps what one line leaves for the next.
//
// A blank line means nothing. The first header names the columns, and only comments may come before
// it. Every other line is a sample or is damaged, and that includes a comment or a later header.
import ./columns { Columns, Row, is_comment, is_header }
import ./samples { ModelState, Numbers, Sample }
import ./setup { Setup }
import ./units { Seconds, Time }

pub type Line = sample(Sample) | damaged(Damage)

pub type Damage =
  | unreadable
  // All that the line lacks is the model's state, which it leaves out and which isn't known.
  | no_state(Numbers)

// Why a log can't be read at all.
pub type Refusal = missing_column(Text) | bare_cr

pub type LogReader {
  reads_drag: Bool,
  // The longest time that the model's state is carried across.
  block: Seconds,
  has_header: Bool = false,
  // From the latest header. It's none if that lacks a column, and then no line can be read.
  columns: Columns? = none,
  // It's none if that isn't known, and then a line has to give `moving`.
  model: ModelState? = none,
  // The last that could be read, even from a damaged line.
  time: Time? = none,
}

pub fn LogReader.new(setup: Setup) -> LogReader {
  LogReader { reads_drag: setup.watches(:drag), block: setup.block }
}

// Returns none for a blank line, or the first header.
pub fn LogReader.read(edit self, line: [u8]) -> Line? {
  if line.trim().is_empty() { return none }
  if @has_header { return @read_after_header(line) }

  // A header may call its first column `#`, so it's tried before a comment.
  @columns = Columns.from_header(line, @reads_drag) catch missing {
    if is_comment(line) { return :damaged(:unreadable) }
    if has_bare_cr(line) { fail Refusal.bare_cr }
    fail Refusal.missing_column(missing.name)
  }

  @has_header = true
  none
}

// Whether the log has yet to give a time, and the line that's waited for runs on past a bare CR.
// That needn't last, since it may turn out to be a stray one in a line that does end.
pub fn LogReader.is_blocked_by_cr<E>(self, unfinished: fn() -> List<u8>? fails E) -> Bool {
  @time is none and unfinished() is some(line) and has_bare_cr(line)
}

// One at the end may be part of a CRLF, and one at the start may be left from the line before.
fn has_bare_cr(line: [u8]) -> Bool { line.trim().has('\r') }

fn LogReader.read_after_header(edit self, line: [u8]) -> Line {
  spec said = (old self).row_of(line)

  // The state is the line's own if it gives `moving`, and otherwise comes from the line before.
  claim if @model is some(now) { said is some(row) and follows(now, old @model, row) }

  // It's never carried across a gap or a step back from the last time that could be read.
  claim if said is some(row) and row.time is :given(time) {
    @time == some(time)
      and if row.moving is :empty and @model is not none {
        if old @time is some(last) { last <= time <= last + @block }
      }
  } else {
    @time == old @time
  }

  // A sample has that state, and its numbers are all from its own line.
  claim if result is :sample(sample) {
    @model == some(ModelState { is_moving: sample.is_moving, position: sample.position })
      and said?.numbers is some(numbers)
      and (sample.time, sample.speed, sample.force, sample.drag)
        == (numbers.time, numbers.speed, numbers.force, numbers.drag)
  }

  // Leaving `moving` empty costs a sample only if the state isn't known, or after such a break.
  claim if said is some(row) and row.moving is :empty {
    (result is :damaged(:unreadable)) == (row.numbers is none)
  }

  claim if result is :damaged(:no_state(numbers)) {
    said is some(row)
      and row.moving is :empty
      and row.time == :given(numbers.time)
      and (old @model is none
        or (old @time is some(last) and (numbers.time < last or numbers.time > last + @block)))
  }

  // Only a line that's unreadable as a sample, whatever came before it, may be a header.
  row = @row_of(line)
  numbers = if row?.moving is some(:garbled) { none } else { row?.numbers }
  is_new_header = numbers is none and @follow_header(line)

  @model = state_after(@model.take(), @time, row, is_new_header, @block)
  if row?.time is some(:given(time)) { @time = time }

  match (numbers, @model) {
    (some(found), some(state)) => :sample(Sample.of(found, state))
    (some(found), none) => :damaged(:no_state(found))
    (none, _) => :damaged(:unreadable)
  }
}

fn LogReader.row_of(self, line: [u8]) -> Row? { (try @columns).row_of(line) }

// Returns whether the line is a header, which then names the columns.
fn LogReader.follow_header(edit self, line: [u8]) -> Bool {
  if @columns is some(named) and named.is_repeated_by(line) { return true }
  if not is_header(line, @columns, @reads_drag) { return false }
  @columns = Columns.from_header(line, @reads_drag) catch _ { none }
  true
}

// The model's state is forgotten wherever a move may have begun unseen, and only here.
fn state_after(
  take before: ModelState?,
  last_time: Time?,
  line: Row?,
  is_new_header: Bool,
  block: Seconds,
) -> ModelState? {
  claim if result is some(now) { line is some(row) and follows(now, old before, row) }

  // It's known whenever the line gives it, or leaves it out soon enough after one that knew it.
  claim (result is not none)
    == (not is_new_header and line is some(row) and match (row.moving, row.time) {
      (:given(_), _) => true
      (:empty, :empty) => old before is not none
      (:empty, :given(now)) => old before is not none
        and if last_time is some(last) { last <= now <= last + block }
      else => false
    })

  // The data system has been restarted.
  if is_new_header { return none }

  // A line that can't be made out may have said that the model was moving.
  row = try line
  if row.moving is :garbled { return none }
  if row.moving is :given(is_moving) { return ModelState { is_moving, position: row.position } }

  // So may one that was lost, or was cut off in its time and has run into this one.
  if row.time is :garbled { return none }
  if row.time is :given(now) and last_time is some(last) and not (0 <= now - last <= block) {
    return none
  }

  var state = try before
  if not row.position.is_empty() { state.position = row.position }
  state
}

// Whether `now` is what the row says, after one whose state was `before`.
spec fn follows(now: ModelState, before: ModelState?, row: Row) -> Bool {
  if row.moving is :empty {
    before is some(was)
      and now.is_moving == was.is_moving
      and now.position == (if row.position == "" { was.position } else { row.position })
  } else {
    row.moving == :given(now.is_moving) and now.position == row.position
  }
}
