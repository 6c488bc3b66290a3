// Joins the interface to the log that it follows and the table that it saves.
import io
import ./app { App }
import ./feed { Feed }
import ./results_csv { Unusable }
import ./results_file { ResultsFile }
import ./resume
import ./setup { Setup }
import ./watch { Watch }

// How long the log may stand still, beyond a block's length, before the screen stops trusting it.
const patience = 2s

// A long log is read in turns of this many lines, so that keys are answered meanwhile.
const lines_per_turn = 20_000

pub type Station { pub app: App, feed: Feed, file: ResultsFile, last_heard: MonotonicTime? = none }

// Carries on from the table, if there is one.
pub fn Station.open(log: Path, table_path: Path, setup: Setup) -> Station {
  claim if succeeds { result.last_heard is none }

  var source = Feed.open(log, setup)
  is_log = io.is_same_file(log, table_path) catch e { fail Unusable { reason: e.unquoted() } }
  if is_log { fail Unusable { reason: "it's the log itself" } }

  (file, saved) = results_file.open(table_path, setup)
  app = App.new(resume.resume(edit source, saved, setup))
  Station { app, feed: source, file }
}

// The tunnel won't wait for a full disk, so a failure is only shown, and the next call tries again.
pub fn Station.save_changes(edit self) {
  claim (@app.save_problem is none) == (ResultsFile.save_changes returned _)
  claim before ResultsFile.save_changes(_, all, _) { all.points == (old @app).points() }

  @app.save_problem = none
  @file.save_changes(@app.watch.results, @app.watch.setup) catch e { @app.save_problem = e.reason }
}

// Another program may have removed or replaced the table since the last change.
pub fn Station.save_finally(edit self) {
  @file.verify()
  @save_changes()
}

// Takes in what has been added to the log.
pub fn Station.poll(edit self) {
  // Lines that were in the log at the start never make the link live, and nor does a failed read.
  claim if @app.link is :live {
    old @last_heard is not none and Station.read_lines never failed
  }

  claim if old @last_heard is none and @last_heard is not none {
    last Station.read_lines returned count and count < lines_per_turn
  }

  // It's live only when every line has been read, and for at most 2 s and a block after the last.
  claim if @app.link is :live {
    last Station.read_lines returned count
      and count < lines_per_turn
      and last Clock.monotonic returned now
      and @last_heard is some(heard)
      and (now - heard).micros() <= 2_000_000 + @app.watch.setup.block.units
  }

  // Only new lines make it live, or keep it so.
  claim (@app.link is :catching_up)
    == (last Station.read_lines returned count and count == lines_per_turn)
  claim if Station.read_lines returned 0
      and old @app.link is not :catching_up
      and old @last_heard is not none {
    @last_heard == old @last_heard and if @app.link is :live { old @app.link is :live }
  }

  count = @read_lines() catch problem {
    @app.link = :broken("{problem}")
    return
  }

  if count == lines_per_turn {
    @app.link = :catching_up
    return
  }

  now = Clock.monotonic()
  if @last_heard is some(heard) {
    if count > 0 or @app.link is :catching_up {
      (@app.link, @last_heard) = (:live, now)
    } else if now - heard > patience + Duration.from_ms(@app.watch.setup.block.units / 1000) {
      @app.link = :silent(now - heard)
    }
  } else {
    (@app.link, @last_heard) = (:listening, now)
  }
}

fn Station.read_lines(edit self) -> Size {
  claim @last_heard == old @last_heard and @app.link == old @app.link
  claim if succeeds { result == lines_per_turn or last Feed.next returned none }

  // No line is passed over, since any of them may end a hold.
  claim before App.follow(_, followed) {
    last Feed.next returned line and line is some(:sample(sample)) and identical(sample, followed)
  }

  claim before Feed.next(_) {
    Feed.next.calls.size == App.follow.calls.size + Watch.follow_damaged_line.calls.size
  }

  claim if succeeds {
    result == App.follow.calls.size + Watch.follow_damaged_line.calls.size
  }

  for count in 0..lines_per_turn {
    match (@feed.next() else return count) {
      :sample(sample) => @app.follow(sample)
      :damaged(damage) => @app.watch.follow_damaged_line(damage)
    }
  }

  lines_per_turn
}
