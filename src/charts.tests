import ./helpers { moving, shaped, short_test, watched }
import ./samples { Sample }

fn app_after(samples: [Sample]) -> App {
  var app = App.new(watched([]))
  for sample in samples { app.follow(sample) }
  app
}

fn force_chart(app: App, columns: Int, rows: Int) -> Text {
  var frame = Frame.new((columns, rows))
  draw(edit frame, app, dot => dot.force)
  frame.text()
}

test "a step is drawn as a line between the ends of the scale" {
  app = app_after(shaped(0, 3, "wing", t => if t < 1.45 { 10.0 } else { 20.0 }, rate: 10))
  expect force_chart(app, 20, 2).lines().map(line => line.trim_end())
    == ["   20.00│  ⢸⠉⠉", "   10.00│⣀⣀⡸"]
}

test "a move doesn't set the scale" {
  app = app_after(moving(0, 1) + shaped(1, 3, "wing", _ => 1500.0))
  expect force_chart(app, 20, 2).count("1500.00│") == 2
}

test "each dot shows what became of its samples" {
  app = app_after(short_test()[..400])
  uses = app.history.dots.map(dot => use_of(dot, app.watch))
  expect uses.chunks_by(use => use).map(run => run[0])
    == [Use.moving, :left_out, :averaged, :left_out]
}

test "any speeds can be charted at any size" (speeds: List<F64>, columns: u8, rows: u8) {
  template = shaped(0, 1, "wing", _ => 0.0)[0]
  app = app_after(speeds.map(speed => Sample { ..template, speed }))
  var frame = Frame.new((Int(columns), Int(rows)))
  draw(edit frame, app, dot => dot.speed)
  expect frame.text().lines().size <= rows
}
