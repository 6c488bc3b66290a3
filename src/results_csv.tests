import ./helpers { baseline_at, point_at, results_of }

fn example() -> Text {
  points = [
    baseline_at(10, 1500),
    Point { ..point_at(35, 1503, "wing 2, low"), status: :accepted },
    baseline_at(110, 1504),
    Point { ..point_at(130, 1503.9, "=floor"), status: :rejected },
  ]
  encode(results_of(points), Setup {})
}

test "the table has every point, with its comparison" {
  expect example().lines() == [
    "point,position,baseline,status,force_n,uncertainty_n,reference_n,drift_n,gain_n,"
      + "gain_uncertainty_n,verdict,correction,from_s,to_s,samples,test_speed_mps,better",
    "1,baseline,true,accepted,1500.00,0.30,,0.00,,,,,5.000000,15.000000,100,50,more",
    `2,"wing 2, low",false,accepted,1503.00,0.30,1501.00,1.00,2.00,0.40,gain,bracketed,`
      + "30.000000,40.000000,100,50,more",
    "3,baseline,true,accepted,1504.00,0.30,,4.00,,,,,105.000000,115.000000,100,50,more",
    `"4","'=floor","false","rejected","1503.90","0.30","1504.00","4.00","-0.10","0.43",`
      + `"undecided","provisional","125.000000","135.000000","100","50","more"`,
  ]
}

test "any points read back as they were written" (points: List<Point>, setup: Setup) {
  var all = Results.new()
  for point in points.sorted_by(point => point.reading.to) {
    reading = Reading { ..point.reading, drag: none }
    if all.all_end_before(reading.from) { all.add(Point { ..point, reading }) }
  }

  expect decode(encode(all, setup), setup).points == all.points
}

test "a time on a Unix clock reads back" {
  all = results_of([point_at(1_799_312_400, -1500, "007, wing +2")])
  expect decode(encode(all, Setup {}), Setup {}).points == all.points
}

test "an empty file is an empty table, and a byte-order mark is allowed" {
  expect decode("", Setup {}).points.is_empty()
  expect decode("\u{feff}{example()}", Setup {}).points.size == 4
}

test "a table from another setup is refused" {
  expect decode(example(), each(Setup { speed: 40.0 }, Setup { better: :less })) fails Unusable {
    reason: "it was made with --speed 50 --better more",
  }
}

test "a file that a save would damage is refused" {
  text = each(
    "shopping list",
    "time_s,speed_mps,force_n,moving\n",
    example().replace("\n", ",note\n"),
    example().replace("accepted", "maybe"),
    example().replace("30.000000", "15"),
    example().replace("30.000000", "40"),
    example().replace("1503.00,0.30", "1503.00,0"),
  )
  expect decode(text, Setup {}) fails Unusable { .. }
}
