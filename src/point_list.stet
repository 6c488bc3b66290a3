// The table of points on the screen, and the name of the one that's selected, with a sentence about
// it.
import extra/term_ui as ui
import extra/tui { Color, Style }
import ./app { App }
import ./baselines { Baselines, Comparison, Verdict }
import ./results { Point }
import ./setup { Setup }
import ./units { Newtons }
import ./watch

const columns = [
  ui.TableColumn { title: "#", width: :fixed(3), align: :right },
  ui.TableColumn { title: "Position", width: :fill },
  ui.TableColumn { title: "Force N", width: :fixed(8), align: :right },
  ui.TableColumn { title: "±", width: :fixed(5), align: :right },
  ui.TableColumn { title: "Gain N", width: :fixed(7), align: :right },
  ui.TableColumn { title: "±", width: :fixed(5), align: :right },
  ui.TableColumn { title: "Verdict", width: :fixed(9) },
  ui.TableColumn { title: "Drift", width: :fixed(11) },
  ui.TableColumn { title: "Status", width: :fixed(8) },
]

data Cell { text: Text = "", color: Color = :usual }

table verdict_color(verdict: Verdict) -> Color {
  :gain      => :green
  :loss      => :red
  :undecided => :yellow
}

pub fn show(edit app: App) {
  runs = Baselines.of(app.watch.results, app.watch.setup.repeat)
  count = app.points().size + 1
  app.selected = ui.table_list("points", columns, count, app.selected, (row, column) => {
    cell = cells_of_row(app, runs, row)[column]
    is_faint = not (app.points().get(row) is some(point) and point.status is not :rejected)

    // The selection is in reverse video, where colors would turn into patches.
    style = Style {
      color: if row == app.selected { :usual } else { cell.color },
      dim: is_faint and row != app.selected,
    }

    ui.label(fitted(cell.text, columns[column]), style: style, align: columns[column].align)
  })

  // At 80 columns, three rows hold 60 characters even if they're double width and wrap badly.
  ui.column(height: :at_most(3), () => ui.text(name_selection(app)))
  ui.label(describe_selection(app, runs))
}

// A number that's cut off would read as another number.
fn fitted(text: Str, column: ui.TableColumn) -> Text {
  if column.width is :fixed(width) and text.char_count() > width { "#".repeat(width) } else { text }
}

// The last row shows the hold that's being averaged, if there is one.
fn cells_of_row(app: App, runs: Baselines, row: Size) -> List<Cell> {
  number = [Cell { text: "{row + 1}" }]
  if app.points().get(row) is some(point) {
    status = Cell {
      text: point.status.name,
      color: if point.status is :pending { :cyan } else { :usual },
    }

    return number + cells_of_point(point, runs, app.watch.setup) + [status]
  }

  :holding(current) = app.watch.phase else return number + List.filled(8, Cell {})
  so_far = if current.progress is :settled(reading) {
    cells_of_point(watch.new_point(current.position, reading), runs, app.watch.setup)
  } else {
    [Cell { text: current.position }] + List.filled(6, Cell {})
  }

  number + so_far + [Cell { text: "holding" }]
}

fn cells_of_point(point: Point, runs: Baselines, setup: Setup) -> List<Cell> {
  reading = point.reading
  measured = [
    Cell { text: point.position },
    Cell { text: "{reading.force}" },
    Cell {
      text: "{reading.uncertainty}",
      color: if reading.uncertainty > setup.target { :yellow } else { :usual },
    },
  ]
  if point.is_baseline {
    drift = if runs.drift_to(reading.force) is some(amount) { "{signed(amount)} N" } else { "" }
    return measured + [Cell {}, Cell {}, Cell { text: "baseline" }, Cell { text: drift }]
  }

  found = runs.compare(reading, setup.better) else return measured + List.filled(4, Cell {})
  measured + [
    Cell { text: signed(found.gain), color: verdict_color(found.verdict) },
    Cell { text: "{found.uncertainty}" },
    Cell { text: found.verdict.name, color: verdict_color(found.verdict) },
    Cell {
      text: found.correction_name(),
      color: if found.is_provisional { :yellow } else { :usual },
    },
  ]
}

// The table only has room for the start of a name.
fn name_selection(app: App) -> Text {
  position: Str = if app.points().get(app.selected) is some(point) {
    point.position
  } else if app.watch.phase is :holding(current) {
    current.position
  } else {
    ""
  }

  if position.is_empty() {
    "Point {app.selected + 1}"
  } else {
    "Point {app.selected + 1}: {position}"
  }
}

fn describe_selection(app: App, runs: Baselines) -> Text {
  point = app.points().get(app.selected) else return "The next point will appear in this row."
  reading = point.reading
  setup = app.watch.setup
  span = "{(reading.to - reading.from).to_int(:half_up)} s"
  averaged = if reading.meets_targets(setup) { "Averaged {span}" } else { "Cut short at {span}" }

  "{averaged}. "
    + if point.is_baseline {
      describe_baselines(runs)
    } else if runs.compare(reading, setup.better) is some(found) {
      describe_comparison(found)
    } else {
      "Accept a baseline to compare it with."
    }
}

fn describe_baselines(runs: Baselines) -> Text {
  scatter =
    runs.repeatability else return "It takes 3 accepted baselines to see how well they repeat."
  "The {runs.runs.size} accepted baselines repeat within ± {scatter} N, after drift."
}

fn describe_comparison(found: Comparison) -> Text {
  if found.is_provisional {
    "Against {found.reference} N, until there's a baseline on each side."
  } else {
    "Against {found.reference} N, which includes {signed(found.drift)} N of drift."
  }
}

fn signed(amount: Newtons) -> Text {
  if amount > 0 { "+{amount}" } else { "{amount}" }
}
