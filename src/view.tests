// A Session runs the view with no terminal.
import csv
import ./app { Link }
import ./helpers {
  about, after_move, buffeted, drag_on, flap_test, moving, positions, shaped, short_test, steady,
  swinging, watched,
}
import ./results_csv
import ./samples { Sample }
import ./setup { Better, Exchange, Precision, Repeat, Setup }
import ./watch { Watch }

const up = "\x1b[A"

fn render(edit session: ui.Session, edit app: App) -> tui.Frame {
  session.render((edit provider) => with ui.View = edit provider { show(edit app) })
}

// Returns the text on the screen after these keys are typed.
fn screen_after(edit app: App, keys: Str) -> Text {
  var session = ui.Session.new((80, 24))
  session.send_keys(keys)
  render(edit session, edit app).text()
}

fn screen_for(samples: [Sample]) -> Text {
  var app = App.new(watched(samples))
  screen_after(edit app, "")
}

test "the banner follows a hold from the move to the signal" {
  expect screen_for(moving(0, 2)).contains("the model is moving")
  expect screen_for(shaped(0, 6, "wing", buffeted)).contains("SETTLING")

  averaging = screen_for(shaped(0, 11, "wing", buffeted))
  expect averaging.contains("AVERAGING")
    and averaging.contains("± 1.45 N, needs ± 0.50 · held 10 s")

  done = screen_for(short_test())
  expect done.contains("MOVE ON") and done.contains("point 4 is 1500.60 ± 0.01 N")
}

test "the banner counts down the wait, and the header has it unless it's 0" {
  (count, expected) = each(
    (1, "30 s left to wait"),
    (361, "12 s left to wait"),
    (600, " 1 s left to wait"),
    (601, "held 30 s, and not yet steady"),
  )
  var app = App.new(watched(steady(0, 31)[..count], Setup { settle: 30 }))
  screen = screen_after(edit app, "")
  expect screen.contains("SETTLING")
    and screen.contains(expected)
    and screen.contains("settle 30 s")
  expect not screen_for(steady(0, 31)[..count]).contains("settle")
}

test "--repeat is shown unless it's 0, and changes neither a point nor its signal" {
  var app = App.new(watched(steady(0, 13), Setup { settle: 1.5, force: Precision { repeat: 2 } }))
  screen = screen_after(edit app, "")
  expect screen.contains("settle 1.5 s · repeat ± 2.00 N") and screen.contains("MOVE ON")
  expect app.points() == watched(steady(0, 13), Setup { settle: 1.5 }).results.points
  expect not screen_for(steady(0, 13)).contains("repeat")
}

test "the signal isn't shown unless the log is live" {
  var app = App.new(watched(short_test()))
  app.link = each(Link.catching_up, :listening, :silent(3s), :broken("oh dear"))
  expect not screen_after(edit app, "").contains("MOVE ON")
}

test "m measures the position again" {
  var app = App.new(watched(short_test()))
  expect screen_after(edit app, "m").contains("WAITING") and app.points().size == 4
}

test "only the present position's point takes the signal away by being rejected" {
  var app = App.new(watched(short_test()))
  expect screen_after(edit app, "rrr").contains("MOVE ON")
  expect screen_after(edit app, "r").contains("point 4 is rejected")

  _ = screen_after(edit app, "m")
  for sample in steady(80, 91, "baseline") { app.follow(sample) }
  expect screen_after(edit app, "").contains("point 5 is 1500.00")
}

test "taking a rejection back doesn't bring the signal back once the stay is broken" {
  var app = App.new(watched(steady(0, 11)))
  _ = screen_after(edit app, "r")
  for sample in moving(11, 12) + steady(12, 14) { app.follow(sample) }
  expect screen_after(edit app, "{up}{each("u", "a")}").contains("SETTLING")
}

test "m neither drops nor repeats an old hold while the log is being caught up with" {
  pressed = each(600, 660)  // These are just before and just after the second point is taken.
  samples = short_test()[..660] + steady(33, 50, "wing", 1510.2)
  var app = App.new(watched(samples[..pressed]))
  app.link = :catching_up
  _ = screen_after(edit app, "m")
  for sample in samples[pressed..] { app.follow(sample) }
  expect app.points() == watched(samples).results.points
}

test "holds that gave no point and damaged lines are counted" {
  var app = App.new(watched(shaped(0, 5, "wing", buffeted)))
  app.watch.follow_damaged_line(:unreadable)
  expect screen_after(edit app, "")
    .contains("1 damaged line · 1 hold ended unsettled, last at wing")
}

// The words in the table's row for a point.
fn row_of(screen: Str, number: Int) -> Text {
  rows = screen.lines().map(line => line.words().list().join(" "))
  rows.first_where(row => row.starts_with("{number} ")) else panic("no row {number} in {screen}")
}

test "accepting baselines gives a comparison, and then corrects it for drift" {
  var app = App.new(watched(short_test()))
  expect row_of(screen_after(edit app, ""), 2) == "2 wing 1510.20 0.01 pending"

  first = screen_after(edit app, "aar")
  expect row_of(first, 1) == "1 baseline 1500.00 0.01 baseline 0.00 N accepted"
  expect row_of(first, 2) == "2 wing 1510.20 0.01 +10.20 0.02 gain provisional accepted"
  expect row_of(first, 3) == "3 floor 1500.40 0.01 +0.40 0.02 gain provisional rejected"

  second = screen_after(edit app, "a{up}{up}")
  expect row_of(second, 2) == "2 wing 1510.20 0.01 +10.00 0.03 gain bracketed accepted"
  expect row_of(second, 3) == "3 floor 1500.40 0.01 0.00 0.03 undecided bracketed rejected"
  expect row_of(second, 4) == "4 baseline 1500.60 0.01 baseline +0.60 N accepted"
  expect second.contains("Against 1500.40 N, which includes +0.40 N of drift.")
}

test "taking a baseline back makes the corrections provisional again" {
  var app = App.new(watched(short_test()))
  key = each("u", "r", "b")
  expect row_of(screen_after(edit app, "aaaa{up}{key}"), 2).contains("provisional")
}

test "a point that arrives doesn't take a key that was meant for the one before" {
  var app = App.new(watched(short_test()[..400]))
  for sample in short_test()[400..] { app.follow(sample) }
  _ = screen_after(edit app, "r")
  expect app.points().map(point => point.status.name)
    == ["rejected", "pending", "pending", "pending"]
}

test "a hold shows in the last row, where it can't be accepted yet" {
  var app = App.new(watched(shaped(0, 11, "wing", buffeted)))
  expect row_of(screen_after(edit app, "arub"), 1) == "1 wing 1500.00 1.45 holding"
  expect app.points().is_empty()
}

test "a point that was cut short says so" {
  expect screen_for(shaped(0, 11, "wing", buffeted) + moving(11, 12)).contains("Cut short at 10 s.")
}

test "a number that's too wide for its column isn't shown in part" {
  expect row_of(screen_for(steady(0, 11, "wing", -123456.0)), 1) == "1 wing ######## 0.01 pending"
}

test "two long names can be told apart at 80 columns" {
  (first, second) = ("front wing flap +1", "front wing flap +2")
  var app = App.new(watched(steady(0, 11, first) + steady(11, 22, second)))
  expect screen_after(edit app, "").contains(first)

  next = screen_after(edit app, Key.move_down.typed)
  expect next.contains(second) and not next.contains(first)
}

test "the hold that's under way has its whole name shown too" {
  expect screen_for(steady(0, 5, "front wing flap +1")).contains("Point 1: front wing flap +1")
}

test "a name that's far too long leaves room for the rest of the screen" {
  screen = screen_for(steady(0, 11, "flap ".repeat(1000).trim()))
  expect screen.contains("MOVE ON")
    and screen.contains("Averaged 10 s.")
    and screen.contains("q quit")
  expect row_of(screen, 1).ends_with("1500.00 0.01 pending")
}

table Letter | shown: Str {
  narrow     | "x"
  accented   | "é"
  wide       | "翼"
  spaced     | "a b"
}

type Letters = List<Letter> where it.size <= 60
type Selection = Int where 0 <= it <= 3

// A name of wide letters needs more than a row, so spaces and line endings are passed over.
test "a selected point's whole name is shown, beside its row and its sentence" (
  letters: Letters,
  selected: Selection,
) {
  drawn = letters.map(letter => letter.shown).join("") + each("x", "翼").repeat(60)
  name = drawn.char_list()[..60].map(char => "{char}").join("").trim()
  plain = short_test().map(sample => Sample { ..sample, position: "p" })
  var before = App.new(watched(plain))
  var app = App.new(watched(plain.map(sample => Sample { ..sample, position: name })))
  keys = "ba" + Key.move_up.typed + Key.move_down.typed.repeat(selected)
  (was, screen) = (screen_after(edit before, keys), screen_after(edit app, keys))
  expect screen.words().list().join("").contains(name.replace(" ", ""))

  (_, some(cells)) = row_of(was, selected + 1).cut_text(" p ") else panic("the row has its name")
  expect row_of(screen, selected + 1).ends_with(cells)
  expect screen.lines().last_items(2) == was.lines().last_items(2)
}

test "the help calls u pending, and promises no undo" {
  screen = screen_for(short_test())
  expect screen.contains("a accept  r reject  u pending  b baseline  m measure again  q quit")
  expect not screen.contains("undo")
}

test "no keys or clicks change a measurement or lose the selection" (choices: List<u8>) {
  var app = App.new(watched(short_test())), session = ui.Session.new((80, 24))
  readings = app.points().map(point => point.reading)
  _ = render(edit session, edit app)
  for choice in choices.first_items(30) {
    events = session.active_events()
    session.send_event(events[choice % events.size])
    _ = render(edit session, edit app)
    expect app.selected <= 4 and app.points().map(point => point.reading) == readings
  }
}

table Key   | typed: Str {
  accept    | "a"
  reject    | "r"
  pending   | "u"
  baseline  | "b"
  measure   | "m"
  move_up   | "\x1b[A"
  move_down | "\x1b[B"
}

type Keys = List<Key> where it.size <= 20

test "keys do as a plain list would, and the screen agrees with the saved table" (
  keys: Keys,
  better: Better,
) {
  var app =
    App.new(Watch.new(Setup { better, force: Precision { repeat: each(Repeat(0), Repeat(2)) } }))
  for sample in short_test() { app.follow(sample) }
  var model = copy app.points(), selected = 0
  for key in keys {
    screen = screen_after(edit app, key.typed)
    match key {
      :move_up => selected = max(selected - 1, 0)
      :move_down => selected = min(selected + 1, 4)
      :measure => {}
      _ if selected == 4 => {}
      :baseline => model[selected].is_baseline = not model[selected].is_baseline
      :pending => model[selected].status = :pending
      :accept | :reject => {
        model[selected].status = if key is :accept { :accepted } else { :rejected }
        while selected < 4 and model[selected].status is not :pending { selected += 1 }
      }
    }

    expect app.points() == model and app.selected == selected
    for number, cells in csv.rows(results_csv.encode(app.watch.results, app.watch.setup), ',') {
      if number == 0 or cells[2] == "true" { continue }

      // These are the position, the force, the gain, their uncertainties and the three labels.
      saved = [1, 4, 5, 8, 9, 10, 11, 3].map(at => cells[at]).filter(cell => not cell.is_empty())
      expect row_of(screen, number).replace("+", "") == "{number} {saved.join(" ")}"
    }
  }
}

test "a screen of any size can be drawn" (columns: u8, rows: u8) {
  var app = App.new(watched(short_test())), session = ui.Session.new((Int(columns), Int(rows)))
  expect render(edit session, edit app).text().lines().size <= rows
}

// The balance reads 20 N more the next morning, and the seams make no difference.
test "a log whose clock restarts gives no false gain, and the screen says why it stops" {
  var app = App.new(watched(short_test()[..800]))
  for i, position in ["baseline", "wing", "seams", "baseline"] {
    hold = moving(i * 20, i * 20 + 2) + steady(i * 20 + 2, i * 20 + 20, position, 1520.0)
    for sample in hold { app.follow(sample) }
  }

  app.link = :silent(3s)
  screen = screen_after(edit app, "aaaa")
  expect not results_csv.encode(app.watch.results, app.watch.setup).contains("gain,bracketed")
  expect screen.contains("the log's clock restarted after point 2")
}

type SampleCount = Int where 260 <= it <= 1600

test "wherever the clock restarts, no table mixes two clocks, and the screen says so" (
  stop: SampleCount,
  clock: u8,
  begins_moving: Bool,
  link: Link,
) {
  var app = App.new(watched(short_test()[..stop]))
  start = Int(clock) % app.points()[app.points().size - 1].reading.from.to_int(:down)
  if begins_moving {
    for sample in moving(start, start + 90) { app.follow(sample) }
  }

  for sample in steady(if begins_moving { start + 90 } else { start }, 200, "next day", 9.0) {
    app.follow(sample)
  }

  app.link = link
  expect app.points().all(point => point.position != "next day")
  expect screen_after(edit app, "").contains("the log's clock restarted")
}

test "the banner names the force and the drag, or just the force, while they hold things up" {
  both = after_move(shaped(1, 12, "wing", t => swinging(1500.0, t), t => swinging(500.0, t)))
  force = after_move(shaped(1, 12, "wing", t => swinging(1500.0, t)))
  (samples, detail) = each(
    (both[..21], "held 0 s, and the force and the drag are not yet steady for long enough"),
    (both[..200], "held 8 s, and the force and the drag are not yet steady for long enough"),
    (both, "force ± 0.49 N, needs ± 0.30 · drag ± 0.49 N, needs ± 0.20 · held 10 s"),
    (force, "force ± 0.49 N, needs ± 0.30 · held 10 s, first 1 s discarded"),
  )
  var app = App.new(watched(samples, Setup { ..drag_on, force: Precision { target: 0.3 } }))
  expect screen_after(edit app, "").lines().any(line => line.trim() == detail)
}

fn drag_app(samples: [Sample], exchange: Exchange? = none, repeat: Repeat = 0) -> App {
  var app = App.new(Watch.new(Setup { drag: Precision { target: 0.2, repeat }, exchange }))
  for sample in samples { app.follow(sample) }
  app
}

test "f steps the list through force, drag and net, and changes nothing that's saved" {
  var app = drag_app(flap_test(), exchange: 3), session = ui.Session.new((80, 24))
  _ = screen_after(edit app, "aaa{up}{up}")
  saved = results_csv.encode(app.watch.results, app.watch.setup)
  for (heading, row, chart, scale) in [
    ("Drag N", "2 flap 501.00 0.01 -1.00 0.03 loss bracketed accepted", "\nDrag 500.", " 501.02│"),
    ("Net N", "2 flap +3.00 0.12 gain bracketed accepted", "\nForce 1500.", "1506.02│"),
    (
      "Force N",
      "2 flap 1506.00 0.01 +6.00 0.03 gain bracketed accepted",
      "\nForce 1500.",
      "1506.02│",
    ),
  ] {
    session.send_keys("f")
    screen = render(edit session, edit app).text()
    expect ["Force N", "Drag N", "Net N"].all(title => screen.contains(title) == (title == heading))
    expect row_of(screen, 2) == row and app.selected == 1
    expect screen.contains(chart) and screen.contains(scale)
    expect results_csv.encode(app.watch.results, app.watch.setup) == saved
  }
}

test "f passes over the net without an exchange, and isn't a key without drag" {
  var app = drag_app(flap_test())
  expect screen_after(edit app, "f").contains("Drag N")
  expect screen_after(edit app, "f").contains("Force N")
  expect screen_after(edit app, "").contains("m measure again  f next list  q quit")

  var plain = App.new(watched(flap_test()))
  expect screen_after(edit plain, "f") == screen_for(flap_test())
  expect not screen_for(flap_test()).lower_ascii().contains("drag")
}

test "the drag list has the drag's own drift and repeatability, and the hold that's under way" {
  samples = positions([
    ("baseline", 1500.0, 500.0),
    ("duct", 1500.0, 500.0),
    ("baseline", 1500.0, 502.0),
    ("baseline", 1500.0, 500.0),
  ]) + after_move(shaped(125, 136, "wing", t => about(1500.0, t), t => swinging(500.0, t)))
  var app = drag_app(samples, exchange: 3)
  drag = screen_after(edit app, "aaaaf{up}")
  expect row_of(drag, 3) == "3 baseline 502.00 0.01 baseline +2.00 N accepted"
  expect row_of(drag, 5) == "5 wing 500.00 0.49 0.00 4.54 undecided provisional holding"
  expect drag.contains("The 3 accepted baselines repeat within ± 3.21 N")
  expect screen_after(edit app, "{up}{up}")
    .contains("Against 501.00 N, which includes +1.00 N of drift.")

  net = screen_after(edit app, "f")
  expect row_of(net, 3) == "3 baseline baseline accepted"
  expect row_of(net, 5) == "5 wing 0.00 13.64 undecided provisional holding"
}

test "with drag on, any keys can be pressed at any stage of a hold" (choices: List<u8>, stop: u8) {
  var app = drag_app(flap_test()[..Int(stop) * 7], exchange: 3), session = ui.Session.new((80, 24))
  readings = app.points().map(point => point.reading)
  _ = render(edit session, edit app)
  for choice in choices.first_items(30) {
    events = session.active_events()
    session.send_event(events[choice % events.size])
    _ = render(edit session, edit app)
    expect app.points().map(point => point.reading) == readings
  }
}

test "the selected point's two gains and its net can be read in every list" {
  (repeat, gains) = each(
    (
      Repeat(0),
      "Force +6.00 ± 0.03 N, gain · Drag -1.00 ± 0.03 N, loss\nNet +3.00 ± 0.12 N, gain\n",
    ),
    (Repeat(1), "gain · Drag -1.00 ± 1.23 N, undecided\nNet +3.00 ± 3.72 N, undecided\n"),
  )
  var app = drag_app(flap_test(), exchange: 3, repeat: repeat)
  expect screen_after(edit app, "aaa{up}{up}" + "f".repeat(each(0..=3))).contains(gains)
  expect not screen_after(edit app, up).contains("Force +")
}

test "the drag options that are in use are shown" {
  var all = drag_app([], exchange: 2.5, repeat: 1), least = drag_app([])
  expect screen_after(edit all, "")
    .contains("drag target ± 0.20 N · drag repeat ± 1.00 N · exchange 2.50\n")
  expect screen_after(edit least, "").contains(" drag target ± 0.20 N\n")
}

test "the widest options, gains and name all fit 80 by 24, in every list" {
  drag = Precision { target: 10_000_000, repeat: 10_000_000 }
  setup = Setup { settle: 1, force: Precision { repeat: 10_000_000 }, drag, exchange: 1000 }
  name = "x" + "翼".repeat(59)
  samples = after_move(steady(1, 31, "baseline", 999_999.0, -999_999.0))
    + after_move(steady(32, 37, "brief", 0.0, 0.0))
    + after_move(steady(38, 68, name, -999_999.0, 999_999.0))
  var app = App.new(watched(samples, setup))
  screen = screen_after(edit app, "a" + "f".repeat(each(0..3)))
  words = screen.words().list().join(" ")
  for part in [
    "settle 1 s · repeat ± 10000000.00 N",
    "drag target ± 10000000.00 N · drag repeat ± 10000000.00 N · exchange 1000.00",
    "MOVE ON point 2 is -999999.00 ± 0.01 N, drag 999999.00 ± 0.01 N",
    "Force -1999998.00 ± 14142135.63 N, undecided · Drag -1999998.00 ± 14142135.63 N, undecided",
    "Net -2001997998.00 ± 14156277765.63 N, undecided",
    "1 hold ended unsettled",
    "q quit",
  ] {
    expect words.contains(part)
  }

  expect words.replace(" ", "").contains(name)
  expect row_of(screen, 2).ends_with("undecided provisional pending")
}

test "with drag on, the screen agrees with the saved table" (keys: Keys, better: Better) {
  setup = Setup { better, drag: Precision { target: 0.2 }, exchange: 2.5 }
  samples = flap_test() + after_move(steady(94, 124, "duct", 1499.0, 498.0))
  var app = App.new(watched(samples, setup))
  for key in keys {
    screen = screen_after(edit app, "{key.typed}f")
    rows = csv.rows(results_csv.encode(app.watch.results, setup), ',')
    cells = rows.get(app.selected + 1) else continue
    if cells[8].is_empty() {
      expect not screen.contains("· Drag")
      continue
    }

    // These are where each gain is, and its uncertainty and its verdict follow it.
    for (title, at) in [("Force", 8), ("Drag", 21), ("Net", 24)] {
      expect screen.replace("+", "")
        .contains("{title} {cells[at]} ± {cells[at + 1]} N, {cells[at + 2]}")
      if app.listing.name == title.lower_ascii() {
        expect row_of(screen, app.selected + 1)
          .replace("+", "")
          .ends_with(" {cells[at..at + 3].join(" ")} {cells[11]} {cells[3]}")
      }
    }
  }
}
