// A Session runs the view with no terminal.
import ./app { Link }
import ./helpers { buffeted, moving, short_test, still, watched }
import ./samples { Sample }

fn render(edit session: ui.Session, edit app: App) -> tui.Frame {
  session.render((edit provider) => with ui.View = edit provider { show(edit app) })
}

// Returns the text on the screen after these keys are typed.
fn screen_after(edit app: App, keys: Str) -> Text {
  var session = ui.Session.new((80, 24))
  session.send_keys(keys)
  render(edit session, edit app).text()
}

fn screen_for(samples: [Sample]) -> Text {
  var app = App.new(watched(samples))
  screen_after(edit app, "")
}

test "the banner follows a hold from the move to the signal" {
  expect screen_for(moving(0, 2)).contains("the model is moving")
  expect screen_for(still(0, 6, "wing", buffeted)).contains("SETTLING")

  averaging = screen_for(still(0, 11, "wing", buffeted))
  expect averaging.contains("AVERAGING")
    and averaging.contains("± 1.45 N, needs ± 0.50 · held 10 s")

  done = screen_for(short_test())
  expect done.contains("MOVE ON") and done.contains("point 4 is 1500.60 ± 0.01 N")
}

test "the signal isn't shown unless the log is live" {
  var app = App.new(watched(short_test()))
  app.link = each(Link.catching_up, :silent(3s), :broken("oh dear"))
  expect not screen_after(edit app, "").contains("MOVE ON")
}

test "m measures the position again" {
  var app = App.new(watched(short_test()))
  expect screen_after(edit app, "m").contains("WAITING") and app.points().size == 4
}

test "holds that gave no point and damaged lines are counted" {
  var app = App.new(watched(still(0, 5, "wing", buffeted)))
  app.watch.follow_damaged_line()
  expect screen_after(edit app, "")
    .contains("1 damaged line · 1 hold ended unsettled, last at wing")
}
