import ./helpers { baseline_at, drag_on, point_at, results_of, with_drag }
import ./setup { Precision }

fn example() -> Text {
  points = [
    baseline_at(10, 1500),
    Point { ..point_at(35, 1503, "wing 2, low"), status: :accepted },
    baseline_at(110, 1504),
    Point { ..point_at(130, 1503.9, "=floor"), status: :rejected },
  ]
  encode(results_of(points), Setup {})
}

test "the table has every point, with its comparison" {
  expect example().lines() == [
    "point,position,baseline,status,force_n,uncertainty_n,reference_n,drift_n,gain_n,"
      + "gain_uncertainty_n,verdict,correction,from_s,to_s,samples,test_speed_mps,better",
    "1,baseline,true,accepted,1500.00,0.30,,0.00,,,,,5.000000,15.000000,100,50,more",
    `2,"wing 2, low",false,accepted,1503.00,0.30,1501.00,1.00,2.00,0.40,gain,bracketed,`
      + "30.000000,40.000000,100,50,more",
    "3,baseline,true,accepted,1504.00,0.30,,4.00,,,,,105.000000,115.000000,100,50,more",
    `"4","'=floor","false","rejected","1503.90","0.30","1504.00","4.00","-0.10","0.43",`
      + `"undecided","provisional","125.000000","135.000000","100","50","more"`,
  ]
}

test "any points read back as they were written" (points: List<Point>, setup: Setup) {
  var all = Results.new()
  for point in points.sorted_by(point => point.reading.to) {
    // A point has a drag just when drag is on.
    drag = point.reading.drag else Average { value: 500, uncertainty: 0.01 }
    reading = Reading { ..point.reading, drag: if setup.drag is none { none } else { drag } }
    if all.all_end_before(reading.from) { all.add(Point { ..point, reading }) }
  }

  expect decode(encode(all, setup), setup).points == all.points
}

test "a time on a Unix clock reads back" {
  all = results_of([point_at(1_799_312_400, -1500, "007, wing +2")])
  expect decode(encode(all, Setup {}), Setup {}).points == all.points
}

test "an empty file is an empty table, and a byte-order mark is allowed" {
  expect decode("", Setup {}).points.is_empty()
  expect decode("\u{feff}{example()}", Setup {}).points.size == 4
}

test "a table from another setup is refused" {
  expect decode(example(), each(Setup { speed: 40.0 }, Setup { better: :less })) fails Unusable {
    reason: "it was made with --speed 50 --better more",
  }
}

test "a file that a save would damage is refused" {
  text = each(
    "shopping list",
    "time_s,speed_mps,force_n,moving\n",
    example().replace("\n", ",note\n"),
    example().replace("accepted", "maybe"),
    example().replace("30.000000", "15"),
    example().replace("30.000000", "40"),
    example().replace("1503.00,0.30", "1503.00,0"),
  )
  expect decode(text, Setup {}) fails Unusable { .. }
}

fn drag_example(exchange: Exchange? = none) -> Text {
  points = [
    with_drag(baseline_at(10, 1500), 500),
    with_drag(point_at(60, 1506, "007"), 502),
    with_drag(baseline_at(110, 1500), 502),
  ]
  encode(results_of(points), Setup { drag: Precision { target: 0.2 }, exchange })
}

test "with drag on, the table has eleven more columns" {
  // The writer quotes every cell of a row in which it has marked one.
  expect drag_example(3).replace(`"`, "").lines() == [
    example().lines()[0]
      + ",drag_n,drag_uncertainty_n,drag_reference_n,drag_drift_n,drag_gain_n,"
      + "drag_gain_uncertainty_n,drag_verdict,net_n,net_uncertainty_n,net_verdict,exchange",
    "1,baseline,true,accepted,1500.00,0.01,,0.00,,,,,5.000000,15.000000,100,50,more,"
      + "500.00,0.01,,0.00,,,,,,,3.00",
    "2,'007,false,pending,1506.00,0.01,1500.00,0.00,6.00,0.03,gain,bracketed,55.000000,65.000000,"
      + "100,50,more,502.00,0.01,501.00,1.00,-1.00,0.03,loss,3.00,0.12,gain,3.00",
    "3,baseline,true,accepted,1500.00,0.01,,0.00,,,,,105.000000,115.000000,100,50,more,"
      + "502.00,0.01,,2.00,,,,,,,3.00",
  ]
  expect drag_example().replace(`"`, "").lines()[1..].all(line => line.ends_with(",,,,"))
}

test "drag can only be turned on or off for a table that has no points" {
  expect decode(example(), drag_on) fails Unusable {
    reason: "it was made without --drag-target, so its points have no drag",
  }

  expect decode(drag_example(), Setup {}) fails Unusable {
    reason: "it was made with --drag-target, and its drag would be lost without it",
  }

  empty = encode(Results.new(), each(Setup {}, drag_on))
  expect decode(empty, each(Setup {}, drag_on)).points.is_empty()
}

test "a table whose drag is missing or damaged is refused" {
  text = each(
    drag_example().replace("500.00,0.01,,0.00,,,,,,,", ",,,,,,,,,,"),
    drag_example().replace("502.00,0.01", "502.00,0"),
    drag_example().replace("exchange", "note"),
  )
  expect decode(text, drag_on) fails Unusable { .. }
}
