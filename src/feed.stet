// Follows a sample log as another program appends to it, and splits it into lines.
import io
import streams
import system
import ./lines { Line, LogReader, Refusal }
import ./setup { Setup }

// Several lines' worth, so that another log is unlikely to have the same bytes in the same place.
const tail_size = 256

pub type Problem = unreadable(io.Error) | not_a_file | refused(Refusal) | replaced

pub Problem is Shown {
  fn text(self) -> Text {
    match self {
      :unreadable(e) => "can't read the log: {e.unquoted()}"
      :not_a_file => "the log has to be an ordinary file"
      :refused(:missing_column(name)) => "the log's header has no {name} column"
      :refused(:bare_cr) => "the log's lines must end in LF or CRLF, not in a bare CR"
      :replaced => "the log was removed, replaced or cut short"
    }
  }
}

pub type Feed {
  path: Path,
  file: io.File,
  offset: Size = 0,
  // The bytes just before `offset`. A log that's written over keeps its identity, and may be
  // longer.
  tail: List<u8> = [],
  unsplit: List<u8> = [],
  splitter: streams.LineReader,
  reader: LogReader,
  // Set once reading on could only mislead.
  lasting_problem: Problem? = none,
}

pub fn Feed.open(path: Path, setup: Setup) -> Feed {
  {
    file = io.open(path)

    // Reading a pipe would hold up the screen, and couldn't be done again after a restart.
    if file.stat().kind is not :file { fail Problem.not_a_file }
    Feed {
      path,
      file,
      splitter: streams.LineReader.new(system.no_limit),
      reader: LogReader.new(setup),
    }
  } catch io.Error(e) {
    fail Problem.unreadable(e)
  }
}

// Returns none if there's no whole line yet. Half a line is kept until the rest arrives.
pub fn Feed.next(edit self) -> Line? {
  if @lasting_problem is some(problem) { fail problem }
  while @split_line() {
    line = @reader.read(@splitter.line()) catch refusal { fail @give_up(:refused(refusal)) }
    if line is not none { return line }
  }

  if @reader.is_blocked_by_cr(() => @unfinished_line()) { fail Problem.refused(:bare_cr) }
  none
}

fn Feed.give_up(edit self, problem: Problem) -> Problem {
  @lasting_problem = problem
  problem
}

fn Feed.unfinished_line(self) -> List<u8>? {
  @file.read_exact(@splitter.at, @offset - @splitter.at) catch e { fail Problem.unreadable(e) }
}

// Reads until the splitter has another whole line. Returns false if the log ends first.
fn Feed.split_line(edit self) -> Bool {
  loop {
    has_line = @splitter.next_from_buffer(edit @unsplit, false) catch _ {
      panic("lines have no limit")
    }

    if has_line { return true }
    has_more = @read_more() catch io.Error(e) { fail Problem.unreadable(e) }
    if not has_more { return false }
  }
}

fn Feed.read_more(edit self) -> Bool {
  opened = @file.stat()
  is_intact = io.stat(@path) is some(named)
    and named.is_same_file(opened)
    and opened.size >= @offset
    and @file.read_exact(@offset - @tail.size, @tail.size) == some(@tail)
  if not is_intact { fail @give_up(:replaced) }

  had = @unsplit.size
  has_more = @file.read_more(@offset, edit @unsplit)
  @offset += @unsplit.size - had
  @tail.extend(@unsplit[had..].last_items(tail_size))
  @tail = copy @tail.last_items(tail_size)
  has_more
}
