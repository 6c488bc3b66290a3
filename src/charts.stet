// Rolling charts of the force or the drag, and of the air speed, drawn in Braille dots.
import extra/term_ui as ui
import extra/tui { Frame, Style }
import ./app { App }
import ./history { Dot }
import ./watch { Watch }

const axis_width = 9

// The bit for each dot of a Braille cell, by its column and its row from the top.
const braille_bits = [[0x01, 0x02, 0x04, 0x40], [0x08, 0x10, 0x20, 0x80]]

table Use  | label: Str     | style: Style {
  averaged | "averaged"     | Style { color: :green }
  left_out | "not averaged" | Style { color: :yellow }
  moving   | "moving"       | Style { color: :magenta }
}

pub fn show(app: App) {
  latest = app.history.dots.last()
  ui.row(gap: 2, () => {
    name = if app.listing is :drag { "Drag" } else { "Force" }
    title(name, latest.map(dot => charted(dot, app)), "N")
    ui.spacer()
    for use in Use.all { ui.label("⣿ {use.label}", style: use.style) }
  })

  ui.canvas((edit frame) => draw(edit frame, app, dot => charted(dot, app)))
  title("Air", latest?.speed, "m/s")
  ui.canvas(height: :fixed(2), (edit frame) => draw(edit frame, app, dot => dot.speed))
}

fn charted(dot: Dot, app: App) -> F64 {
  if app.listing is :drag { dot.drag } else { dot.force }
}

fn title(name: Str, value: F64?, unit: Str) {
  ui.label(
    if value is some(number) { "{name} {number.to_fixed(2)} {unit}" } else { name },
    style: Style { bold: true },
  )
}

fn draw(edit frame: Frame, app: App, value_of: fn(Dot) -> F64) {
  all = app.history.dots
  count = min(all.size, (frame.columns - axis_width) * 2)
  if count <= 0 or frame.rows == 0 { return }
  dots = List.filled_by(count, i => all[all.size - count + i])

  // A move or a fan that's starting would flatten the part that matters, so they run off the scale.
  usable = dots.filter(dot => dot.is_at_speed and not dot.is_moving)
  values = (if usable.is_empty() { dots } else { usable }).map(dot => value_of(dot))
  low = values.min() else panic("there's a dot")
  high = values.max() else panic("there's a dot")
  draw_axis(edit frame, low, high)

  levels = dots.map(dot => level_of(value_of(dot), low, high, frame.rows * 4))
  for first in 0..count by 2 {
    var cells = List.filled(frame.rows, 0)
    for at in first..min(first + 2, count) {
      // Each dot is joined to the one before it.
      previous = levels[max(at - 1, 0)]
      for level in min(levels[at], previous + 1)..=max(levels[at], previous - 1) {
        cells[level / 4] |= braille_bits[at - first][level % 4]
      }
    }

    style = use_of(dots[first], app.watch).style
    for row, bits in cells {
      if bits != 0 { frame.put(axis_width + first / 2, row, braille(bits), style) }
    }
  }
}

fn draw_axis(edit frame: Frame, low: F64, high: F64) {
  for row in 0..frame.rows {
    label = if row == 0 {
      high.to_fixed(2)
    } else if row == frame.rows - 1 {
      low.to_fixed(2)
    } else {
      ""
    }

    shown = if label.size < axis_width { label } else { "" }
    frame.put(0, row, "{shown.pad_start(axis_width - 1)}│", Style { dim: true })
  }
}

// Counts from the top.
fn level_of(value: F64, low: F64, high: F64, levels: Int) -> Int {
  require levels >= 1

  share = if high > low { (high - value) / (high - low) } else { 0.5 }
  (share * F64(levels - 1)).round().to_int_clamped(0, levels - 1)
}

fn braille(bits: Int) -> Text {
  "{Char.of(u32(0x2800 + bits)) else panic("Braille has 256 cells")}"
}

fn use_of(dot: Dot, monitor: Watch) -> Use {
  if dot.is_moving { return :moving }
  held = if monitor.phase is :holding(current) { current.progress.reading() } else { none }
  taken = monitor.results.points.last_where(point => point.reading.from <= dot.time)?.reading
  is_averaged =
    [held, taken].any(found => found is some(reading) and reading.from <= dot.time <= reading.to)
  if is_averaged { :averaged } else { :left_out }
}
