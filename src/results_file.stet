// Keeps the results table on disk.
import io
import ./results { Results }
import ./results_csv { Unusable }
import ./setup { Setup }

// Another program's turn at the file is brief, and the screen stands still meanwhile.
const max_wait = 1s

pub type ResultsFile {
  path: Path,
  // What the file may hold if nobody else has changed it. A save that failed may still have taken
  // effect, so that leaves two possibilities.
  expected: List<List<u8>>,
  saved: Results? = none,
}

pub fn open(path: Path, setup: Setup) -> (ResultsFile, Results) {
  // Reading a pipe or a terminal would wait for ever.
  found = io.stat(path) catch e { fail Unusable { reason: e.unquoted() } }
  if found is some(stat) and stat.kind is not :file {
    fail Unusable { reason: "it isn't an ordinary file" }
  }

  contents = io.read(path) catch e {
    if e.reason is not :missing { fail Unusable { reason: e.unquoted() } }
    []
  }

  (ResultsFile { path, expected: [contents] }, results_csv.decode(contents, setup))
}

// Stops counting on the last save, unless the file still holds it.
pub fn ResultsFile.verify(edit self) {
  is_intact = @expected.has(io.read(@path)) catch _ { false }
  if not is_intact { @saved = none }
}

// Replaces the whole file or none of it, and never overwrites what someone else has put there.
pub fn ResultsFile.save_changes(edit self, all: Results, setup: Setup) {
  // It only counts the points as saved once they've been written.
  claim if succeeds {
    @saved?.points == all.points and (io.update returned _ or (old @saved)?.points == all.points)
  }

  claim if fails { @saved is none }

  if @saved is some(last) and last.points == all.points { return }
  @saved = none
  table_text = results_csv.encode(all, setup).into_bytes()
  io.update(@path, wait: max_wait, found => {
    contents = copy found else []
    if not (contents.is_empty() or contents == table_text or @expected.has(contents)) {
      fail Unusable { reason: "another program has changed it" }
    }

    @expected = [contents, table_text]
    table_text
  }) catch io.Error(e) {
    fail Unusable { reason: e.unquoted() }
  }

  (@saved, @expected) = (all, [table_text])
}
