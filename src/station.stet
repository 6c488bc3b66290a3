// Joins the interface to the log that it follows.
import ./app { App }
import ./feed { Feed }
import ./setup { Setup }
import ./watch { Watch }

// How long the log may stand still before the screen stops trusting it.
const patience = 2s

// A long log is read in turns of this many lines, so that keys are answered meanwhile.
const lines_per_turn = 20_000

pub type Station { pub app: App, feed: Feed, last_heard: MonotonicTime }

pub fn Station.open(log: Path, setup: Setup) -> Station {
  Station { app: App.new(Watch.new(setup)), feed: Feed.open(log), last_heard: Clock.monotonic() }
}

// Takes in what has been added to the log.
pub fn Station.poll(edit self) {
  count = @read_lines() catch problem {
    @app.link = :broken("{problem}")
    return
  }

  now = Clock.monotonic()
  if count > 0 { @last_heard = now }
  silence = now - @last_heard
  @app.link = if count == lines_per_turn {
    :catching_up
  } else if silence > patience {
    :silent(silence)
  } else {
    :live
  }
}

fn Station.read_lines(edit self) -> Size {
  for count in 0..lines_per_turn {
    match (@feed.next() else return count) {
      :sample(sample) => @app.follow(sample)
      :damaged => @app.watch.follow_damaged_line()
    }
  }

  lines_per_turn
}
