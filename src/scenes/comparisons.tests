// The gains and the net, and the options that change them.
import server/scenarios
import ../helpers {
  after_move, between_baselines, drag_header, flap_test, positions, short_test, steady, whole_log,
}
import ../main {
  quit_after, run_with_keys, saved_table, shows, shows_row, start_watching, with_log,
}

const with_net = "--drag-target 0.2 --exchange 3"

test "forces are scaled to --speed, and --better says which way is a gain" with scenarios {
  with_log(whole_log(short_test()[..800]), () => {
    program = start_watching("--speed 51 --better less")
    expect shows(program, "wing")
    quit_after(program, "aa")

    // The air was at 50 m/s, so 1500 N and 1510.2 N are multiplied by 1.0404.
    row = "2,wing,false,accepted,1571.21,0.01,1560.60,0.00,-10.61,0.02,loss,provisional"
    expect saved_table().contains(row)
  })
}

test "--repeat applies with just one accepted baseline" with scenarios {
  (force, row) =
    each((1501.5, "+1.50 2.83 undecided provisional"), (1503.0, "+3.00 2.83 gain provisional"))
  with_log(whole_log(between_baselines(after_move(steady(32, 62, "flap", force)))), () => {
    program = start_watching("--repeat 2")
    expect shows(program, "flap")
    program.type_text("aa")
    expect shows_row(program, row)
  })
}

test "a restart with --repeat judges the saved points again" with scenarios {
  with_log(whole_log(between_baselines(after_move(steady(32, 62, "flap", 1501.5)))), () => {
    run_with_keys("aaa")
    expect saved_table().contains("1501.50,0.01,1500.00,0.00,1.50,0.03,gain,")

    // The baselines' shares of 1 N come to 1.42 N, and with the point's 2 N to 2.453 N.
    program = start_watching("--repeat 2")
    expect shows_row(program, "flap 1501.50 0.01 +1.50 2.46 undecided bracketed accepted")
    expect saved_table().contains("0.01,1500.00,0.00,1.50,2.46,undecided,")
  })
}

test "a part is judged on its force, its drag and its net, and again at a restart" with scenarios {
  (options, ending) = each(
    ("--exchange 3", "0.03,loss,3.00,0.12,gain,3.00"),
    ("--exchange 6", "0.03,loss,0.00,0.21,undecided,6.00"),
    ("--exchange 8", "0.03,loss,-2.00,0.27,loss,8.00"),
    ("--exchange 3 --drag-repeat 1", "1.23,undecided,3.00,3.72,undecided,3.00"),
    ("--exchange 0.01", "0.03,loss,5.99,0.04,gain,0.01"),
    ("--exchange 1000", "0.03,loss,-994.00,30.03,loss,1000.00"),
    ("", "0.03,loss,,,,"),
  )
  flap = "2,flap,false,accepted,1506.00,0.01,1500.00,0.00,6.00,0.03,gain,bracketed,"
    + "32.500000,42.450000,200,50,more,501.00,0.01,500.00,0.00,-1.00,"
  with_log(whole_log(flap_test(), drag_header), () => {
    run_with_keys("aaa", with_net)
    expect saved_table().lines()[2] == flap + "0.03,loss,3.00,0.12,gain,3.00"
    run_with_keys("", "--drag-target 0.2 {options}")
    expect saved_table().lines() is [_, _, row, _] and row == flap + ending
  })
}

test "drag is corrected for its own drift, while both baselines are accepted" with scenarios {
  samples =
    positions([("baseline", 1500.0, 500.0), ("duct", 1500.0, 500.0), ("baseline", 1500.0, 502.0)])
  with_log(whole_log(samples, drag_header), () => {
    run_with_keys("aaa", "--drag-target 0.2")
    bracketed = saved_table().lines()[2]
    expect bracketed.contains(",undecided,bracketed,")
      and bracketed.ends_with(",500.00,0.01,501.00,1.00,1.00,0.03,gain,,,,")

    run_with_keys("\x1b[Au", "--drag-target 0.2")
    provisional = saved_table().lines()[2]
    expect provisional.contains(",undecided,provisional,")
      and provisional.ends_with(",500.00,0.01,500.00,0.00,0.00,0.02,undecided,,,,")
  })
}

test "a baseline that's still pending has a drift in each quantity, and no comparison or net"
    with scenarios {
  samples = positions([("baseline", 1500.0, 500.0), ("baseline", 1502.0, 499.0)])
  with_log(whole_log(samples, drag_header), () => {
    program = start_watching(with_net)
    program.type_text("a")
    expect shows_row(program, "2 baseline 1502.00 0.01 baseline +2.00 N pending")
    program.type_text("f")
    expect shows_row(program, "2 baseline 499.00 0.01 baseline -1.00 N pending")
    program.type_text("f")
    expect shows_row(program, "2 baseline baseline pending")
    expect shows(program, "A baseline has no net.")
    quit_after(program, "")
    expect saved_table().lines()[2]
      == "2,baseline,true,pending,1502.00,0.01,,2.00,,,,,32.500000,42.450000,200,50,more,"
        + "499.00,0.01,,-1.00,,,,,,,3.00"
  })
}

test "a point that's marked as the first baseline loses its gains, and drift counts from it"
    with scenarios {
  samples = positions([("flap", 1506.0, 501.0), ("baseline", 1500.0, 500.0)])
  (flap_span, baseline_span) = ("1.500000,11.450000,200,50,more", "32.500000,42.450000,200,50,more")
  with_log(whole_log(samples, drag_header), () => {
    run_with_keys("aa", with_net)
    expect saved_table().lines()[1]
      == "1,flap,false,accepted,1506.00,0.01,1500.00,0.00,6.00,0.02,gain,provisional,{flap_span},"
        + "501.00,0.01,500.00,0.00,-1.00,0.02,loss,3.00,0.08,gain,3.00"

    run_with_keys("\x1b[A\x1b[Ab", with_net)
    expect saved_table().lines()[1..] == [
      "1,flap,true,accepted,1506.00,0.01,,0.00,,,,,{flap_span},501.00,0.01,,0.00,,,,,,,3.00",
      "2,baseline,true,accepted,1500.00,0.01,,-6.00,,,,,{baseline_span},"
        + "500.00,0.01,,-1.00,,,,,,,3.00",
    ]
  })
}
