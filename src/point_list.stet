// The table of points on the screen, and the name of the one that's selected, with its gains and a
// sentence about it.
import extra/term_ui as ui
import extra/tui { Color, Style }
import ./app { App, Listing, quantity_of }
import ./baselines { Baselines, Comparison, Gain, Verdict }
import ./outcomes { Comparer, Outcome }
import ./results { Point }
import ./settling { Reading }
import ./setup { Setup }
import ./units { Newtons, Quantity }
import ./watch

fn columns_of(listing: Listing) -> List<ui.TableColumn> {
  figures = match listing {
    :force => average_and_gain("Force N")
    :drag => average_and_gain("Drag N")
    :net => [figure("Net N", 10), figure("±", 8)]
  }

  [figure("#", 3), ui.TableColumn { title: "Position", width: :fill }] + figures + [
    ui.TableColumn { title: "Verdict", width: :fixed(9) },
    ui.TableColumn { title: "Drift", width: :fixed(11) },
    ui.TableColumn { title: "Status", width: :fixed(8) },
  ]
}

fn average_and_gain(title: Str) -> List<ui.TableColumn> {
  [figure(title, 8), figure("±", 5), figure("Gain N", 7), figure("±", 5)]
}

fn figure(title: Str, width: u8) -> ui.TableColumn {
  ui.TableColumn { title, width: :fixed(width), align: :right }
}

data Cell { text: Text = "", color: Color = :usual }

table verdict_color(verdict: Verdict) -> Color {
  :gain      => :green
  :loss      => :red
  :undecided => :yellow
}

pub fn show(edit app: App) {
  comparer = Comparer.of(app.watch.results, app.watch.setup)
  columns = columns_of(app.listing)
  count = app.points().size + 1
  app.selected = ui.table_list("points", columns, count, app.selected, (row, column) => {
    cell = cells_of_row(app, comparer, row, columns.size)[column]
    is_faint = not (app.points().get(row) is some(point) and point.status is not :rejected)

    // The selection is in reverse video, where colors would turn into patches.
    style = Style {
      color: if row == app.selected { :usual } else { cell.color },
      dim: is_faint and row != app.selected,
    }

    ui.label(fitted(cell.text, columns[column]), style: style, align: columns[column].align)
  })

  // At 80 columns, three rows hold 60 characters even if they're double width and wrap badly.
  ui.column(height: :at_most(3), () => ui.text(name_selection(app)))
  show_gains(app, comparer)
  ui.label(describe_selection(app, comparer))
}

// A number that's cut off would read as another number.
fn fitted(text: Str, column: ui.TableColumn) -> Text {
  if column.width is :fixed(width) and text.char_count() > width { "#".repeat(width) } else { text }
}

// The last row shows the hold that's being averaged, if there is one.
fn cells_of_row(app: App, comparer: Comparer, row: Size, count: Size) -> List<Cell> {
  number = [Cell { text: "{row + 1}" }]
  if app.points().get(row) is some(point) {
    status = Cell {
      text: point.status.name,
      color: if point.status is :pending { :cyan } else { :usual },
    }

    return number + cells_of_point(point, comparer, app) + [status]
  }

  :holding(current) = app.watch.phase else return number + List.filled(count - 1, Cell {})
  so_far = if current.progress is :settled(reading) {
    cells_of_point(watch.new_point(current.position, reading), comparer, app)
  } else {
    [Cell { text: current.position }] + List.filled(count - 3, Cell {})
  }

  number + so_far + [Cell { text: "holding" }]
}

fn cells_of_point(point: Point, comparer: Comparer, app: App) -> List<Cell> {
  (setup, listed) = (app.watch.setup, quantity_of(app.listing))
  average = if listed is some(quantity) {
    cells_of_average(point.reading, quantity, setup)
  } else {
    []
  }

  [Cell { text: point.position }]
    + average
    + cells_of_outcome(comparer.outcome_of(point, setup), listed)
}

fn cells_of_average(reading: Reading, quantity: Quantity, setup: Setup) -> List<Cell> {
  average = reading.average_of(quantity) else panic("only what's watched is listed")
  [
    Cell { text: "{average.value}" },
    Cell {
      text: "{average.uncertainty}",
      color: if reading.misses_target(quantity, setup) { :yellow } else { :usual },
    },
  ]
}

// `listed` is none in the list of nets.
fn cells_of_outcome(outcome: Outcome, listed: Quantity?) -> List<Cell> {
  match (outcome, listed) {
    (:baseline(_), some(quantity)) => cells_of_baseline(outcome.drift_of(quantity))
    (:baseline(_), none) => cells_of_baseline(none)
    (:change(_), some(quantity)) => cells_of_gain(outcome.comparison_of(quantity)?.gain)
    (:change(found), none) => cells_of_gain(found.net)
  }
}

fn cells_of_baseline(drift: Newtons?) -> List<Cell> {
  shown = if drift is some(amount) { "{signed(amount)} N" } else { "" }
  [Cell {}, Cell {}, Cell { text: "baseline" }, Cell { text: shown }]
}

fn cells_of_gain(gain: Gain?) -> List<Cell> {
  found = gain else return List.filled(4, Cell {})
  [
    Cell { text: signed(found.amount), color: verdict_color(found.verdict) },
    Cell { text: "{found.uncertainty}" },
    Cell { text: found.verdict.name, color: verdict_color(found.verdict) },
    Cell { text: found.correction(), color: if found.is_provisional { :yellow } else { :usual } },
  ]
}

// The table only has room for the start of a name.
fn name_selection(app: App) -> Text {
  position: Str = if app.points().get(app.selected) is some(point) {
    point.position
  } else if app.watch.phase is :holding(current) {
    current.position
  } else {
    ""
  }

  if position.is_empty() {
    "Point {app.selected + 1}"
  } else {
    "Point {app.selected + 1}: {position}"
  }
}

// With drag on, the list only has room for one gain. These rows stay even when they're empty, so
// that the list doesn't jump as the selection moves.
fn show_gains(app: App, comparer: Comparer) {
  setup = app.watch.setup
  if not setup.watches(:drag) { return }
  outcome = app.points().get(app.selected).map(point => comparer.outcome_of(point, setup))
  found = if outcome is some(:change(all)) { some(all) } else { none }
  if found?.force is some(force) and found?.drag is some(drag) {
    ui.text("Force {describe_gain(force.gain)} · Drag {describe_gain(drag.gain)}")
  } else {
    ui.label("")
  }

  if setup.exchange is not none {
    ui.label(if found?.net is some(net) { "Net {describe_gain(net)}" } else { "" })
  }
}

fn describe_gain(gain: Gain) -> Text {
  "{signed(gain.amount)} ± {gain.uncertainty} N, {gain.verdict}"
}

fn describe_selection(app: App, comparer: Comparer) -> Text {
  point = app.points().get(app.selected) else return "The next point will appear in this row."
  reading = point.reading
  setup = app.watch.setup
  span = "{(reading.to - reading.from).to_int(:half_up)} s"
  averaged = if reading.meets_targets(setup) { "Averaged {span}" } else { "Cut short at {span}" }

  outcome = comparer.outcome_of(point, setup)
  "{averaged}. " + match (outcome, quantity_of(app.listing)) {
    (:baseline(_), some(quantity)) => describe_baselines(comparer.baselines_of(quantity))
    (:baseline(_), none) => "A baseline has no net."
    (:change(_), some(quantity)) if outcome.comparison_of(quantity) is some(found) =>
      describe_comparison(found)
    (:change(found), none) if found.net is not none =>
      "The net is the force's gain plus the exchange times the drag's."
    else => "Accept a baseline to compare it with."
  }
}

fn describe_baselines(baselines: Baselines) -> Text {
  scatter =
    baselines.repeatability else return "It takes 3 accepted baselines to see how well they repeat."
  "The {baselines.runs.size} accepted baselines repeat within ± {scatter} N, after drift."
}

fn describe_comparison(found: Comparison) -> Text {
  if found.gain.is_provisional {
    "Against {found.reference} N, until there's a baseline on each side."
  } else {
    "Against {found.reference} N, which includes {signed(found.drift)} N of drift."
  }
}

fn signed(amount: Newtons) -> Text {
  if amount > 0 { "+{amount}" } else { "{amount}" }
}
