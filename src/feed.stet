// Follows a sample log as another program appends to it.
import io
import streams
import system
import ./samples { Columns, Line, Trail }
import ./setup { Setup }

// Several lines' worth, so that another log is unlikely to have the same bytes in the same place.
const tail_size = 256

pub type Problem = unreadable(io.Error) | not_a_file | missing_column(Text) | bare_cr | replaced

pub Problem is Shown {
  fn text(self) -> Text {
    match self {
      :unreadable(e) => "can't read the log: {e.unquoted()}"
      :not_a_file => "the log has to be an ordinary file"
      :missing_column(name) => "the log's header has no {name} column"
      :bare_cr => "the log's lines must end in LF or CRLF, not in a bare CR"
      :replaced => "the log was removed, replaced or cut short"
    }
  }
}

pub type Feed {
  path: Path,
  file: io.File,
  setup: Setup,
  offset: Size = 0,
  // The bytes just before `offset`. A log that's written over keeps its identity, and may be
  // longer.
  tail: List<u8> = [],
  unsplit: List<u8> = [],
  lines: streams.LineReader,
  has_header: Bool = false,
  // From the latest header. It's none if that lacks a column, and then no line can be read.
  columns: Columns? = none,
  trail: Trail = Trail {},
  // Set once reading on could only mislead.
  lasting_problem: Problem? = none,
}

pub fn Feed.open(path: Path, setup: Setup) -> Feed {
  {
    file = io.open(path)

    // Reading a pipe would hold up the screen, and couldn't be done again after a restart.
    if file.stat().kind is not :file { fail Problem.not_a_file }
    Feed { path, file, setup, lines: streams.LineReader.new(system.no_limit) }
  } catch io.Error(e) {
    fail Problem.unreadable(e)
  }
}

// Returns none if there's no whole line yet. Half a line is kept until the rest arrives.
pub fn Feed.next(edit self) -> Line? {
  loop {
    if @lasting_problem is some(problem) { fail problem }
    has_line = @lines.next_from_buffer(edit @unsplit, false) catch _ {
      panic("lines have no limit")
    }

    if not has_line {
      has_more = @read_more() catch e { fail Problem.unreadable(e) }
      if has_more or @lasting_problem is not none { continue }
      is_blocked = @is_blocked_by_cr() catch e { fail Problem.unreadable(e) }
      if is_blocked { fail Problem.bare_cr }
      return none
    } else if @lines.line().trim().is_empty() {
      continue
    } else if @has_header {
      return @read_line()
    } else {
      @columns = Columns.from_header(@lines.line(), @setup.watches(:drag)) catch missing {
        if samples.is_comment(@lines.line()) { return :damaged }
        @lasting_problem = if has_bare_cr(@lines.line()) {
          :bare_cr
        } else {
          :missing_column(missing.name)
        }

        continue
      }

      @has_header = true
    }
  }
}

// A later header counts as a damaged line, since the data system has been restarted. The model may
// have been set moving meanwhile.
fn Feed.read_line(edit self) -> Line {
  line = @lines.line()
  if @columns is some(columns) {
    found = columns.read(line, edit @trail, @setup.block)
    if found is not :damaged { return found }
    if columns.is_repeated_by(line) {
      @trail.model = none
      return :damaged
    }
  }

  if samples.is_header(line, @columns, @setup.watches(:drag)) {
    @columns = Columns.from_header(line, @setup.watches(:drag)) catch _ { none }
    @trail.model = none
  }

  :damaged
}

// Whether the log has yet to give a time, and the line that's waited for runs on past a bare CR.
// That needn't last, since it may turn out to be a stray one in a line that does end.
fn Feed.is_blocked_by_cr(self) -> Bool {
  @trail.time is none
    and @file.read_exact(@lines.at, @offset - @lines.at) is some(unfinished)
    and has_bare_cr(unfinished)
}

// One at the end may be part of a CRLF, and one at the start may be left from the line before.
fn has_bare_cr(line: [u8]) -> Bool { line.trim().has('\r') }

fn Feed.read_more(edit self) -> Bool {
  opened = @file.stat()
  is_intact = io.stat(@path) is some(named)
    and named.is_same_file(opened)
    and opened.size >= @offset
    and @file.read_exact(@offset - @tail.size, @tail.size) == some(@tail)
  if not is_intact {
    @lasting_problem = :replaced
    return false
  }

  had = @unsplit.size
  has_more = @file.read_more(@offset, edit @unsplit)
  @offset += @unsplit.size - had
  @tail.extend(@unsplit[had..].last_items(tail_size))
  @tail = copy @tail.last_items(tail_size)
  has_more
}
