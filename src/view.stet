// What the screen shows, and what each key does.
import extra/term_ui as ui
import extra/tui { Style }
import ./app { App }
import ./banner
import ./charts
import ./point_list
import ./results { keeps_measurements }
import ./units { short_seconds }

// This runs again after every key or timer, so the state is only changed inside a handler.
pub fn show(edit app: App) {
  // No key adds a point, removes one or changes what was measured.
  claim app.points().size == (old app).points().size
  claim keeps_measurements((old app).points(), app.points())

  // Nor does one affect a hold from the log's past, which would change the points still to come.
  claim if old app.link is :catching_up { identical(app.watch.phase, (old app).watch.phase) }

  header(app)
  show_banner(app)
  charts.show(app)
  point_list.show(edit app)
  trouble_line(app)

  if ui.is_pressed(:char('a'), help: "accept") { app.decide(:accepted) }
  if ui.is_pressed(:char('r'), help: "reject") { app.decide(:rejected) }
  if ui.is_pressed(:char('u'), help: "pending") { app.decide(:pending) }
  if ui.is_pressed(:char('b'), help: "baseline") { app.toggle_baseline() }
  if ui.is_pressed(:char('m'), help: "measure again") { app.measure_again() }
  if app.watch.setup.drag is not none and ui.is_pressed(:char('f'), help: "next list") {
    app.step_listing()
  }

  if ui.is_pressed(:char('q'), help: "quit") { ui.quit() }
  ui.key_help()
}

fn header(app: App) {
  setup = app.watch.setup
  ui.row(gap: 1, () => {
    ui.label("Settling Watch", style: Style { bold: true })
    ui.spacer()
    ui.label(
      "target ± {setup.force.target} N at {setup.speed} m/s · {setup.better} force is better",
      style: Style { dim: true },
    )
  })

  var given = List<Text>()
  if setup.settle > 0 { given.push("settle {short_seconds(setup.settle)} s") }
  if setup.force.repeat > 0 { given.push("repeat ± {setup.force.repeat} N") }
  options_row(given)

  drag = setup.drag else return
  given = ["drag target ± {drag.target} N"]
  if drag.repeat > 0 { given.push("drag repeat ± {drag.repeat} N") }
  if setup.exchange is some(exchange) { given.push("exchange {exchange}") }
  options_row(given)
}

fn options_row(given: [Text]) {
  if not given.is_empty() {
    ui.label(given.join(" · "), style: Style { dim: true }, align: :right)
  }
}

// It's in reverse video, so that it still stands out on a terminal with no colors.
fn show_banner(app: App) {
  shown = banner.banner_for(app)
  style = Style { color: shown.signal.color, reverse: true }
  ui.column(style: style, () => {
    ui.label(shown.signal.title, style: Style { ..style, bold: true }, align: :center)
    ui.label(shown.detail, style: style, align: :center)
  })
}

fn trouble_line(app: App) {
  if app.save_problem is some(problem) {
    return ui.label("NOT SAVED: {problem}", style: Style { color: :red, bold: true })
  }

  var troubles = List<Text>()
  if app.watch.has_clock_restarted {
    troubles.push(
      "the log's clock restarted after point {app.points().size}: begin a new log and a new table"
    )
  }

  if app.watch.damaged_lines > 0 {
    troubles.push(app.watch.damaged_lines.with_noun("damaged line", "damaged lines"))
  }

  if app.watch.stuck_holds > 0 {
    troubles.push(app.watch.stuck_holds.with_noun("stuck hold", "stuck holds"))
  }

  missed = app.watch.missed
  if missed.count > 0 {
    place = if missed.last_position.is_empty() { "" } else { ", last at {missed.last_position}" }
    troubles.push("{missed.count.with_noun("hold", "holds")} ended unsettled{place}")
  }

  if not troubles.is_empty() {
    ui.label(troubles.join(" · "), style: Style { color: :yellow })
  }
}
