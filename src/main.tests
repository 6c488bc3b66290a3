// These tests run the real main on a simulated machine, so waiting takes no time.
import math { tau }
import extra/tui
import server/scenarios {
  HostProcess, becomes_true, read_file, run_command, set_disk_fault, start_command, write_file,
}
import ./helpers {
  about, after_move, between_baselines, buffeted, drag_header, falling_to, flap_test, frozen,
  log_header, log_lines, moving, positions, rounded, shaped, short_test, steady, swinging, thinned,
  whole_log,
}
import ./results { Point }
import ./samples { Sample }
import ./units { Seconds }

// The machine and its log

pub fn with_machine(story: fn()) { scenarios.run(main, autostart: false, () => story()) }

pub fn with_log(log: Str, story: fn()) {
  with_machine(() => {
    write_file("log.csv", log)
    story()
  })
}

pub fn append_text(text: Str) {
  scenarios.main_host().edit_disk(disk => disk.files["log.csv"].extend(text))
}

// Replaces the log, and empties the table.
pub fn begin_again(log: Str) {
  write_file("log.csv", log)
  write_file("results.csv", "")
}

// Starting and stopping

pub fn start_watching(options: Str = "") -> HostProcess {
  start_command("watch log.csv results.csv {options}", has_terminal: true)
}

// Returns once the log has been read, so whatever is added to it then can give the signal.
pub fn start_live(options: Str = "") -> HostProcess {
  program = start_watching(options)
  expect shows(program, "for the log to grow")
  program
}

pub fn quit_after(program: HostProcess, keys: Str) {
  program.type_text("{keys}q")
  expect program.wait_for_exit(1s) == 0
}

// Reads the log as it is, checks the screen's count of what went wrong, types the keys and quits.
pub fn run_with_keys(keys: Str, options: Str = "", troubles: Str = "") {
  program = start_watching(options)
  expect troubles_of(program) == troubles
  quit_after(program, keys)
}

// The screen

pub fn screen(program: HostProcess) -> Text {
  var pane = tui.Pane.new(80, 24, 0)
  _ = pane.push(program.terminal_output().bytes)
  pane.frame(0).text()
}

pub fn shows(program: HostProcess, text: Str) -> Bool {
  becomes_true(5s, () => screen(program).contains(text))
}

// The row is given with one space between its cells.
pub fn shows_row(program: HostProcess, row: Str) -> Bool {
  becomes_true(5s, () => screen(program).words().list().join(" ").contains(row))
}

// The banner is given as its title, a colon and its second row.
pub fn shows_banner(program: HostProcess, banner: Str) -> Bool {
  becomes_true(5s, () => {
    rows = screen(program).lines().map(row => Text(row.trim()))
    title = rows.find_where(row => row == row.upper_ascii()) else panic("the banner has a title")
    "{rows[title]}: {rows[title + 1]}" == banner
  })
}

// The screen's count of what went wrong, once the log has stopped. It's empty if nothing did.
pub fn troubles_of(program: HostProcess) -> Text {
  expect shows(program, "NO DATA")
  screen(program)
    .lines()
    .filter(row => ["damaged line", "stuck hold", "unsettled"].any(word => row.contains(word)))
    .map(row => row.trim())
    .join("")
}

// The saved table

// It's without the quotes that a row with a minus sign gets.
pub fn saved_table() -> Text {
  (read_file("results.csv") else panic("it's saved at the start")).replace(`"`, "")
}

// This is for a table without drag, as are the next two.
pub fn saved_points() -> List<Point> {
  all = results_csv.decode(read_file("results.csv") else "", Setup {}) catch e {
    panic("{e.reason}")
  }

  all.points
}

pub fn saved_statuses() -> List<Text> {
  saved_points().map(point => "{point.position} {point.status}")
}

pub fn saved_spans() -> List<Text> {
  saved_points().map(point => {
    reading = point.reading
    "{point.position}: {reading.force} N from {F64(reading.from)} to {F64(reading.to)}"
  })
}

// Whether the table has three points, of which the flap is a bracketed gain of 6.00 ± 0.03 N.
pub fn has_flap_gain() -> Bool {
  saved_table().lines() is [_, _, flap, _]
    and flap.starts_with("2,flap,false,accepted,1506.00,0.01,1500.00,0.00,6.00,0.03,gain,bracketed")
}

test "the screen follows the log as it grows, and says when it stops" with scenarios {
  with_log(whole_log(short_test()[..80]), () => {
    program = start_live()
    append_text(log_lines(short_test()[80..100]))
    expect shows(program, "SETTLING")
    append_text(log_lines(short_test()[100..300]))
    expect shows(program, "MOVE ON")
    expect shows(program, "no samples for 2 s") and not screen(program).contains("MOVE ON")
    append_text(log_lines(short_test()[300..410]))
    expect shows(program, "the model is moving")
    quit_after(program, "")
  })
}

test "one line that could hide a move takes the signal away, and says why" with scenarios {
  (line, reason) = each(
    ("15.0,50,1500,1,baseline", "the model is moving"),
    ("15.0,50,1500,0,wing", "the model is moving"),
    ("15.0,47,1500,0,baseline", "the air isn't at the test speed, 50 m/s"),
    ("15.5,50,1500,0,baseline", "samples are more than a block (0.5 s) apart"),
    ("14.8,50,1500,0,baseline", "the log's clock has gone back"),
    ("15.0,50,1500,?,baseline", "a line of the log can't be read"),
  )
  with_log(whole_log(short_test()[..80]), () => {
    program = start_live()
    append_text(log_lines(short_test()[80..300]))
    expect shows(program, "MOVE ON")
    append_text("{line}\n")
    expect shows(program, reason) and not screen(program).contains("MOVE ON")
  })
}

test "a log that has stopped never gives the signal" with scenarios {
  with_log(whole_log(short_test()[..300]), () => {
    program = start_watching()
    expect shows(program, "NO DATA") and not program.terminal_output().contains("MOVE ON")
  })
}

test "a long log gives no signal either, until it grows" with scenarios {
  with_log(whole_log(steady(0, 1001)), () => {
    program = start_watching()
    expect shows(program, "NO DATA") and not program.terminal_output().contains("MOVE ON")
    append_text(log_lines(steady(1001, 1002)))
    expect shows(program, "MOVE ON")
  })
}

test "a log that's replaced is reported, and its points are kept" with scenarios {
  with_log(whole_log(short_test()[..300]), () => {
    program = start_watching()
    expect shows(program, "1500.00")
    write_file("log.csv", log_header)
    expect shows(program, "the log was removed, replaced or cut short")
    quit_after(program, "a")
    expect saved_statuses() == ["baseline accepted"]
  })
}

test "the signal waits for the target and the block that were asked for" with scenarios {
  (options, expected) = each(
    ("", "± 1.45 N, needs ± 0.50"),
    ("--target 1.44", "± 1.45 N, needs ± 1.44"),
    ("--target 1.45", "MOVE ON"),
    ("--target 1.45 --block 0.6", "SETTLING"),
  )
  with_log(log_header, () => {
    program = start_live(options)
    append_text(log_lines(shaped(0, 11, "wing", buffeted)))
    expect shows(program, expected) and not screen(program).contains("Cut short")
  })
}

test "forces are scaled to --speed, and --better says which way is a gain" with scenarios {
  with_log(whole_log(short_test()[..800]), () => {
    program = start_watching("--speed 51 --better less")
    expect shows(program, "wing")
    quit_after(program, "aa")

    // The air was at 50 m/s, so 1500 N and 1510.2 N are multiplied by 1.0404.
    row = "2,wing,false,accepted,1571.21,0.01,1560.60,0.00,-10.61,0.02,loss,provisional"
    expect saved_table().contains(row)
  })
}

test "Ctrl-C isn't a success" with scenarios {
  with_log(whole_log(short_test()[..100]), () => {
    program = start_watching()
    expect shows(program, "Settling Watch")
    program.type_text("\x03")
    expect program.wait_for_exit(1s) == 130
  })
}

test "it says why it can't start" with scenarios {
  with_log(whole_log(short_test()[..100]), () => {
    write_file("other.csv", "a,b\n")
    for (arguments, code, reason) in [
      ("watch log.csv results.csv", 1, "can't use the terminal"),
      ("watch nothing.csv results.csv", 1, "can't read the log"),
      ("watch other.csv results.csv", 1, "no time_s column"),
      ("watch log.csv other.csv", 1, "doesn't have the columns"),
      ("watch log.csv .", 1, "it isn't an ordinary file"),
      ("watch log.csv log.csv", 1, "it's the log itself"),
      ("watch log.csv nowhere/results.csv", 1, "can't save the results"),
      ("watch log.csv results.csv --speed 0", 2, "--speed"),
      ("watch log.csv results.csv --target 0", 2, "--target"),
      ("watch log.csv results.csv --block 0", 2, "--block"),
      ("watch log.csv results.csv --settle -1", 2, "--settle"),
      ("watch log.csv results.csv --settle soon", 2, "--settle"),
      ("watch log.csv results.csv --repeat -1", 2, "--repeat"),
      ("watch log.csv results.csv --repeat NaN", 2, "--repeat"),
      ("watch log.csv results.csv --drag-target 0.2", 1, "no drag_n column"),
      ("watch log.csv results.csv --drag-target 0", 2, "--drag-target"),
      ("watch log.csv results.csv --drag-target 0.2 --drag-repeat -1", 2, "--drag-repeat"),
      ("watch log.csv results.csv --drag-target 0.2 --exchange 0", 2, "--exchange"),
      ("watch log.csv results.csv --drag-target 0.2 --exchange 1000.01", 2, "--exchange"),
      ("watch log.csv results.csv --drag-target 0.2 --exchange 2.995", 2, "--exchange"),
      ("watch log.csv results.csv --exchange 3", 2, "--exchange needs --drag-target"),
      ("watch log.csv results.csv --drag-repeat 0", 2, "--drag-repeat needs --drag-target"),
      ("demo --exchange 3", 2, "--exchange needs --drag-target"),
    ] {
      outcome = run_command(arguments)
      expect outcome.exit_code == code and outcome.stderr.contains(reason)
    }
  })
}

const all_decided: List<Text> = [
  "baseline accepted", "wing accepted", "floor rejected", "baseline accepted",
]

test "decisions are saved, even just before quitting" with scenarios {
  with_log(whole_log(short_test()), () => {
    run_with_keys("aara")
    expect saved_statuses() == all_decided
    expect saved_table().contains("1500.20,0.20,10.00,0.03,gain,bracketed")
  })
}

test "after a kill or a signal, a restart carries on with each point once" with scenarios {
  // These are just after the second point is taken, during the next move and during the next hold.
  stop = each(660, 820, 960)
  with_log(whole_log(short_test()[..stop]), () => {
    program = start_watching()
    expect shows(program, "wing")
    program.type_text("aa")
    expect becomes_true(200ms, () => saved_statuses() == all_decided[..2])
    program.signal(each(:kill, :term))
    expect program.wait_for_exit(5s) is not none

    append_text(log_lines(short_test()[stop..]))
    run_with_keys("ra")
    expect saved_statuses() == all_decided
  })
}

test "whatever the disk does, earlier decisions survive and no point is doubled" with scenarios {
  with_log(whole_log(short_test()[..800]), () => {
    run_with_keys("aa")
    append_text(log_lines(short_test()[800..]))
    simulate(() => {
      program = start_watching()
      program.type_text("r")
      scenarios.wait(1s)
      program.signal(:kill)
    })

    // The rejection may or may not have been saved.
    floor = if saved_statuses().has("floor rejected") { "floor rejected" } else { "floor pending" }
    run_with_keys("")
    expect saved_statuses() == all_decided[..2] + [floor, "baseline pending"]
  })
}

// The lines of the short test, with a change to each of the wing's samples.
fn with_wing(change: fn(Sample) -> Sample) -> Text {
  log_lines(short_test()
    .map(sample => if sample.position == "wing" { change(sample) } else { sample }))
}

test "a table isn't carried into another log" with scenarios {
  with_log(whole_log(short_test()[..800]), () => {
    run_with_keys("aa")
    before = read_file("results.csv")
    same = log_lines(short_test())
    other = each(
      "",
      with_wing(s => Sample { ..s, force: s.force + 0.1 }),
      with_wing(s => Sample { ..s, force: s.force + 0.02 }),
      log_lines(short_test().filter(sample => sample.time != 25)),
      same.replace(",0,wing", ",1,wing"),
      // At half the speed, this scales to the same force.
      with_wing(s => Sample { ..s, speed: 25.0, force: s.force / 4.0 }),
    )
    write_file("log.csv", log_header + other)
    outcome = run_command("watch log.csv results.csv")
    expect outcome.exit_code == 1 and outcome.stderr.contains("its last point isn't in this log")
    expect read_file("results.csv") == before
  })
}

test "a full disk is shown, and the save is made once there's room" with scenarios {
  with_log(whole_log(short_test()), () => {
    program = start_watching()
    expect shows(program, "floor")
    set_disk_fault(:full)
    program.type_text("aara")
    expect shows(program, "NOT SAVED")
    set_disk_fault(:ok)
    expect becomes_true(
      1s,
      () => saved_statuses() == all_decided and not screen(program).contains("NOT SAVED"),
    )
  })
}

test "of two monitors on one table, one saves, and the other prints its own" with scenarios {
  with_log(whole_log(short_test()), () => {
    programs = [start_watching(), start_watching()]
    expect programs.all(program => shows(program, "floor"))
    programs[0].type_text("aq")
    programs[1].type_text("rq")
    codes = programs.map(program => program.wait_for_exit(5s))
    winner = if codes[0] == 0 { 0 } else { 1 }
    expect codes[winner] == 0 and codes[1 - winner] == 1

    statuses = ["accepted", "rejected"]
    expect saved_statuses()[0] == "baseline {statuses[winner]}"
    expect programs[1 - winner].terminal_output().contains("1,baseline,true,{statuses[1 - winner]}")
  })
}

test "decisions aren't lost when an older table is saved over them after the last key"
    with scenarios {
  with_log(whole_log(short_test()), () => {
    program = start_watching()
    expect shows(program, "floor")
    older = read_file("results.csv") else panic("it's saved at the start")
    program.type_text("aara")
    expect becomes_true(1s, () => saved_statuses() == all_decided)
    write_file("results.csv", older)
    program.type_text("q")
    expect program.wait_for_exit(5s) == 1 and read_file("results.csv") == older
    expect program.terminal_output().contains("3,floor,false,rejected")
  })
}

type Meddling = removed | emptied | put_back | written_over
type Step = accept | meddle(Meddling)
type Steps = List<Step> where it.size <= 4

test "whatever is done to the table, the decisions end up in it or printed" (steps: Steps)
    with scenarios {
  with_log(whole_log(short_test()), () => {
    program = start_watching()
    expect shows(program, "floor")
    first = read_file("results.csv") else panic("it's saved at the start")
    for step in steps {
      match step {
        :accept => program.type_text("a")
        :meddle(:removed) =>
          scenarios.main_host().edit_disk(disk => { _ = disk.files.swap_remove("results.csv") })
        :meddle(:emptied) => write_file("results.csv", "")
        :meddle(:put_back) => write_file("results.csv", first)
        :meddle(:written_over) => write_file("results.csv", "shopping list")
      }

      scenarios.wait(300ms)
    }

    before = read_file("results.csv")
    program.type_text("q")
    exit_code = program.wait_for_exit(5s)
    if exit_code != 0 {
      expect exit_code == 1 and before is some(theirs) and not theirs.is_empty()
      expect read_file("results.csv") == before
    }

    kept = if exit_code == 0 { read_file("results.csv") else "" } else { program.terminal_output() }
    expect kept.contains("4,baseline,true,")
    expect kept.count(",accepted,") == steps.count(step => step is :accept)
  })
}

test "a frozen balance gives no point, even if the air speed wanders" with scenarios {
  wander = each(0.0, 0.02)
  flap = after_move(frozen(32, 62, "flap"))
    .map(sample => Sample { ..sample, speed: 50.0 + wander * (F64(sample.time) * 5.0).sin() })
  with_log(whole_log(between_baselines(flap)), () => {
    expect troubles_of(start_watching()) == "1 stuck hold"
    expect saved_statuses() == ["baseline pending", "baseline pending"]
  })
}

test "the banner says that the force is stuck, and measuring begins once it changes"
    with scenarios {
  with_log(log_header, () => {
    program = start_live()
    append_text(log_lines(after_move(frozen(1, 7, "flap"))))
    expect shows(program, "the force is stuck")
    append_text(log_lines(frozen(7, 9, "flap") + steady(9, 39, "flap", 1510.0)))
    expect shows(program, "MOVE ON")
    expect saved_points() is [point] and point.reading.force == 1510 and point.reading.from > 9
  })
}

fn shows_rejection(program: HostProcess) -> Bool {
  shows(program, "point 1 is rejected · m measures again")
    and not screen(program).contains("MOVE ON")
}

test "a rejected point has no signal, even after a restart, until it's taken back" with scenarios {
  with_log(log_header, () => {
    first = start_live()
    append_text(log_lines(after_move(steady(1, 15, "flap"))))
    expect shows(first, "MOVE ON")
    first.type_text("r")
    expect shows_rejection(first)
    quit_after(first, "")

    second = start_live()
    append_text(log_lines(steady(15, 16, "flap")))
    expect shows_rejection(second) and not second.terminal_output().contains("MOVE ON")
    second.type_text("\x1b[A" + each("u", "a"))
    expect shows(second, "MOVE ON")
  })
}

test "0.0 and 1.0 under moving give the same table as 0 and 1, and 0.5 is damaged" with scenarios {
  samples = positions([("baseline", 1500.0, 500.0), ("flap", 1503.0, 500.0)])
  whole = whole_log(samples) + "62,50,1503,0.5,flap\n"
  decimal = whole.replace(",0,", ",0.0,").replace(",1,", ",1.0,")
  expect decimal.count(",0.0,") == 1200 and decimal.count(",1.0,") == 40
  with_log(whole, () => {
    run_with_keys("", troubles: "1 damaged line")
    expect saved_statuses() == ["baseline pending", "flap pending"]
    expected = read_file("results.csv")
    begin_again(decimal)
    run_with_keys("", troubles: "1 damaged line")
    expect read_file("results.csv") == expected
  })
}

test "--settle leaves out a hold's opening, and a shorter hold ends unsettled" with scenarios {
  flap = after_move(steady(1, 31, "flap", 1505.0)) + steady(31, 61, "flap")
  with_log(whole_log(flap + after_move(steady(62, 87, "brief")) + moving(87, 88)), () => {
    program = start_watching("--settle 30")
    expect shows(program, "1 hold ended unsettled, last at brief")
    expect saved_points() is [point] and point.reading.force == 1500 and point.reading.from >= 31
  })
}

test "a restart with --repeat judges the saved points again" with scenarios {
  with_log(whole_log(between_baselines(after_move(steady(32, 62, "flap", 1501.5)))), () => {
    run_with_keys("aaa")
    expect saved_table().contains("1501.50,0.01,1500.00,0.00,1.50,0.03,gain,")

    // The baselines' shares of 1 N come to 1.42 N, and with the point's 2 N to 2.453 N.
    program = start_watching("--repeat 2")
    expect shows_row(program, "flap 1501.50 0.01 +1.50 2.46 undecided bracketed accepted")
    expect saved_table().contains("0.01,1500.00,0.00,1.50,2.46,undecided,")
  })
}

test "--repeat applies with just one accepted baseline" with scenarios {
  (force, row) =
    each((1501.5, "+1.50 2.83 undecided provisional"), (1503.0, "+3.00 2.83 gain provisional"))
  with_log(whole_log(between_baselines(after_move(steady(32, 62, "flap", force)))), () => {
    program = start_watching("--repeat 2")
    expect shows(program, "flap")
    program.type_text("aa")
    expect shows_row(program, row)
  })
}

test "the demo takes a point, and prints its table at the end" with scenarios {
  with_machine(() => {
    program = start_command("demo --target 2", has_terminal: true)
    scenarios.wait(15s)
    expect shows(program, "MOVE ON")
    quit_after(program, "a")
    expect program.terminal_output().contains("1,baseline,true,accepted,")
  })
}

test "a part is judged on its force, its drag and its net, and again at a restart" with scenarios {
  (options, ending) = each(
    ("--exchange 3", "0.03,loss,3.00,0.12,gain,3.00"),
    ("--exchange 6", "0.03,loss,0.00,0.21,undecided,6.00"),
    ("--exchange 8", "0.03,loss,-2.00,0.27,loss,8.00"),
    ("--exchange 3 --drag-repeat 1", "1.23,undecided,3.00,3.72,undecided,3.00"),
    ("--exchange 0.01", "0.03,loss,5.99,0.04,gain,0.01"),
    ("--exchange 1000", "0.03,loss,-994.00,30.03,loss,1000.00"),
    ("", "0.03,loss,,,,"),
  )
  flap = "2,flap,false,accepted,1506.00,0.01,1500.00,0.00,6.00,0.03,gain,bracketed,"
    + "32.500000,42.450000,200,50,more,501.00,0.01,500.00,0.00,-1.00,"
  with_log(whole_log(flap_test(), drag_header), () => {
    run_with_keys("aaa", "--drag-target 0.2 --exchange 3")
    expect saved_table().lines()[2] == flap + "0.03,loss,3.00,0.12,gain,3.00"
    run_with_keys("", "--drag-target 0.2 {options}")
    expect saved_table().lines() is [_, _, row, _] and row == flap + ending
  })
}

test "drag is corrected for its own drift, while both baselines are accepted" with scenarios {
  samples =
    positions([("baseline", 1500.0, 500.0), ("duct", 1500.0, 500.0), ("baseline", 1500.0, 502.0)])
  with_log(whole_log(samples, drag_header), () => {
    run_with_keys("aaa", "--drag-target 0.2")
    bracketed = saved_table().lines()[2]
    expect bracketed.contains(",undecided,bracketed,")
      and bracketed.ends_with(",500.00,0.01,501.00,1.00,1.00,0.03,gain,,,,")

    run_with_keys("\x1b[Au", "--drag-target 0.2")
    provisional = saved_table().lines()[2]
    expect provisional.contains(",undecided,provisional,")
      and provisional.ends_with(",500.00,0.01,500.00,0.00,0.00,0.02,undecided,,,,")
  })
}

test "a restart is refused if drag is turned on or off, or the log's drag differs" with scenarios {
  on = "--drag-target 0.2 --exchange 3"
  (first, second, added_drag, reason) = each(
    (on, "", 0.0, "it was made with --drag-target"),
    ("", "--drag-target 0.2", 0.0, "it was made without --drag-target"),
    (on, on, 1.0, "its last point isn't in this log"),
    (on, on, 0.02, "its last point isn't in this log"),
  )
  with_log(whole_log(flap_test(), drag_header), () => {
    run_with_keys("aaa", first)
    before = read_file("results.csv")
    other = flap_test().map(sample => Sample { ..sample, drag: sample.drag + added_drag })
    write_file("log.csv", whole_log(other, drag_header))
    outcome = run_command("watch log.csv results.csv {second}")
    expect outcome.exit_code == 1 and outcome.stderr.contains(reason)
    expect read_file("results.csv") == before
  })
}

test "a table with no points is given the columns that are asked for" with scenarios {
  with_log(drag_header, () => {
    run_with_keys("")
    plain = saved_table()
    run_with_keys("", "--drag-target 0.2")
    expect saved_table().lines() is [header] and header.ends_with(",exchange")
    run_with_keys("")
    expect saved_table() == plain
  })
}

test "after a restart, the signal only carries on if the drag meets the present target"
    with scenarios {
  hold = after_move(shaped(1, 16, "wing", t => about(1500.0, t), t => swinging(500.0, t)))
  with_log(drag_header, () => {
    first = start_live("--drag-target 0.5")
    append_text(log_lines(hold[..240], drag_header))
    expect shows(first, "MOVE ON")
    quit_after(first, "")

    (target, signal) = each((0.2, "SETTLING"), (0.48, "SETTLING"), (0.49, "MOVE ON"))
    second = start_live("--drag-target {target}")
    append_text(log_lines(hold[240..], drag_header))
    expect shows(second, signal)
    expect second.terminal_output().contains("MOVE ON") == (signal == "MOVE ON")
  })
}

test "without --drag-target, drag_n is ignored even if it's stuck or empty" with scenarios {
  hold = after_move(shaped(1, 31, "wing", t => about(1500.0, t), _ => 501.0))
  with_log(whole_log(hold), () => {
    run_with_keys("")
    plain = read_file("results.csv")
    expect saved_points().size == 1
    begin_again(whole_log(hold, drag_header).replace(",501,", each(",501,", ",,")))
    run_with_keys("")
    expect read_file("results.csv") == plain
  })
}

test "drag is scaled to the test speed, and a line with none is damaged" with scenarios {
  hold =
    after_move(steady(1, 31, "wing", 1560.6, 520.2)).map(sample => Sample { ..sample, speed: 51.0 })
  with_log(whole_log(hold, drag_header) + "31,51,1560.6,,0,wing\n", () => {
    expect shows(start_watching("--drag-target 0.2"), "\n1 damaged line")
    expect saved_table().contains(",pending,1500.00,0.01,")
      and saved_table().contains(",more,500.00,0.01,")
  })
}

test "the banner names the one that's still falling, and the signal waits for it" with scenarios {
  (name, hold) = each(
    ("drag", after_move(shaped(1, 81, "wing", t => about(1500.0, t), t => falling_to(500.0, t)))),
    ("force", after_move(shaped(1, 81, "wing", t => falling_to(1500.0, t)))),
  )
  with_log(drag_header, () => {
    program = start_live("--drag-target 0.2")
    append_text(log_lines(hold[..321], drag_header))
    expect shows_banner(
      program,
      "SETTLING: held 15 s, and the {name} is not yet steady for long enough",
    )
    expect not program.terminal_output().contains("MOVE ON")
    if each(true, false) {
      append_text(log_lines(hold[321..], drag_header))
      expect shows_banner(program, "MOVE ON: point 1 is 1500.00 ± 0.01 N, drag 500.00 ± 0.01 N")
    } else {
      append_text(log_lines([Sample { ..hold[321], is_moving: true }], drag_header))
      expect shows(program, "1 hold ended unsettled")
      expect saved_table().lines().size == 1
    }
  })
}

test "a drag that misses its target gives no signal, and the point is cut short" with scenarios {
  hold = after_move(shaped(1, 16, "wing", t => about(1500.0, t), t => swinging(500.0, t)))
  with_log(drag_header, () => {
    program = start_live("--drag-target 0.2")
    append_text(log_lines(hold, drag_header))
    expect shows_banner(
      program,
      "AVERAGING: drag ± 0.40 N, needs ± 0.20 · held 14 s, first 1 s discarded",
    )
    append_text("16,50,1500,500,1,wing\n")
    expect shows(program, "Cut short at 14 s.")
      and not program.terminal_output().contains("MOVE ON")
  })
}

test "the banner says which is stuck" with scenarios {
  (subject, hold) = each(
    ("the drag is", after_move(shaped(1, 31, "wing", t => about(1500.0, t), _ => 501.0))),
    ("the force is", after_move(shaped(1, 31, "wing", _ => 1500.0, t => about(501.0, t)))),
    ("the force and the drag are", after_move(shaped(1, 31, "wing", _ => 1500.0, _ => 501.0))),
  )
  with_log(drag_header, () => {
    program = start_live("--drag-target 0.2")
    append_text(log_lines(hold, drag_header))
    expect shows_banner(program, "WAITING: {subject} stuck at one value, so check the balance")
    expect screen(program).contains("1 stuck hold")
    expect saved_table().lines().size == 1
  })
}

test "the demo makes up a drag" with scenarios {
  with_machine(() => {
    program = start_command("demo --target 2 --drag-target 1 --exchange 3", has_terminal: true)
    scenarios.wait(15s)
    expect shows(program, "MOVE ON") and screen(program).contains(" N, drag ")
    quit_after(program, "a")
    expect program.terminal_output().contains(",net_verdict,exchange")
      and program.terminal_output().contains("1,baseline,true,accepted,")
  })
}

test "a thinned log gives the same table as the whole log" with scenarios {
  whole = log_lines(flap_test())
  expect whole.lines().size == 1860 and thinned(whole).count(",,\n") == 1860 - 6
  thin = each(thinned(whole), thinned(whole, whole_every: 20), thinned(whole, empty: " "))
  with_log(log_header + thin, () => {
    run_with_keys("aaa")
    expect has_flap_gain() and saved_table().count("accepted") == 3
    expected = read_file("results.csv")
    begin_again(log_header + whole)
    run_with_keys("aaa")
    expect read_file("results.csv") == expected
  })
}

test "so it does with drag on" with scenarios {
  (whole, options) = (log_lines(flap_test(), drag_header), "--drag-target 0.2 --exchange 3")
  with_log(drag_header + thinned(whole), () => {
    run_with_keys("aaa", options)
    expect has_flap_gain() and saved_table().count("accepted") == 3
    expect saved_table().lines()[2].ends_with(",3.00,0.12,gain,3.00")
    expected = read_file("results.csv")
    begin_again(drag_header + whole)
    run_with_keys("aaa", options)
    expect read_file("results.csv") == expected
  })
}

test "a thinned log is followed live, and again after a restart" with scenarios {
  move = moving(0, 15, "flap", 1400.0)
  lines = thinned(log_lines(move + steady(15, 57, "flap", 1506.0))).lines().map(line => "{line}\n")
  only_point: List<Text> = ["flap: 1506.00 N from 15.5 to 25.45"]
  with_log(log_header, () => {
    first = start_live()
    append_text(lines[..300].join(""))
    expect shows_banner(first, "WAITING: the model is moving") and saved_statuses().is_empty()
    append_text(lines[300..540].join(""))
    expect shows_banner(first, "MOVE ON: point 1 is 1506.00 ± 0.01 N")
    quit_after(first, "")
    expect saved_spans() == only_point

    second = start_live()
    append_text(lines[540..].join(""))
    expect shows_banner(second, "MOVE ON: point 1 is 1506.00 ± 0.01 N")
    append_text("57,50,1506,1,wing\n")
    expect shows_banner(second, "WAITING: the model is moving")
    expect saved_spans() == only_point and not screen(second).contains("damaged")
  })
}

test "a name beside an empty moving begins a position, and so does moving with no name"
    with scenarios {
  samples =
    after_move(steady(1, 31, "flap", 1506.0)) + steady(31, 61, "wing", 1503.0) + steady(61, 91, "")
  with_log(log_header + thinned(log_lines(samples)).replace(",0,wing", ",,wing"), () => {
    expect troubles_of(start_watching()) == ""
    expect saved_points().map(point => "{point.position}: {point.reading.force}")
      == ["flap: 1506.00", "wing: 1503.00", ": 1500.00"]
  })
}

test "lines that leave moving empty before any has given it are damaged" with scenarios {
  stateless = log_lines(steady(0, 2, "flap")).replace(",0,flap", ",,")
  with_log(log_header + stateless + thinned(log_lines(steady(2, 32, "flap"))), () => {
    expect shows(start_watching(), "\n40 damaged lines")
    expect saved_spans() == ["flap: 1500.00 N from 2.5 to 12.45"]
  })
}

test "a thinned log needs no position column, but each line needs its force and speed"
    with scenarios {
  named = log_header + thinned(log_lines(after_move(steady(1, 31, "flap"))))
  with_log(named.lines().map(line => "{line.cut_last(',').0}\n").join(""), () => {
    program = start_watching()
    expect troubles_of(program) == ""
    expect saved_spans() == [": 1500.00 N from 1.5 to 11.45"]
    append_text(each("31,50,,\n", "31,,1500,\n"))
    expect shows(program, "\n1 damaged line")
  })
}

test "a move isn't averaged when the one line that tells of it is damaged" with scenarios {
  (line, damaged, span) = each(
    ("31,50,,1,flap", "1 damaged line", "46.5 to 56.45"),
    // The sample at 46 s is then the first under a new name, so it counts as part of the move.
    ("31,50,1400,?,flap", "300 damaged lines", "46.55 to 56.5"),
  )
  move = moving(31, 46, "flap", 1400.0)
  log = thinned(
    log_lines(after_move(steady(1, 31, "baseline")) + move + steady(46, 58, "flap", 1506.0))
  )
  with_log(log_header + log.replace(log_lines(move[..1]), "{line}\n"), () => {
    expect shows(start_watching(), "\n{damaged}")
    expect saved_spans() == ["baseline: 1500.00 N from 1.5 to 11.45", "flap: 1506.00 N from {span}"]
  })
}

// The move to the flap lasts from 31 s to 46 s, at a steady force that's far from any point's.
fn slow_move() -> List<Sample> {
  after_move(steady(1, 31, "baseline"))
    + moving(31, 46, "flap", 1400.0)
    + steady(46, 76, "flap", 1506.0)
    + after_move(steady(77, 107, "baseline"))
}

// The lines up to `end` seconds, without those from 31 s to 32.95 s.
fn with_loss(lines: Str, end: Int = 107) -> Text {
  all = lines.lines().map(line => "{line}\n")
  all[..620].join("") + all[660..end * 20].join("")
}

test "losing the start of a move costs a thinned log that move, and no more" with scenarios {
  whole = log_lines(slow_move())
  (log, troubles) = each(
    (with_loss(thinned(whole)), "260 damaged lines"),
    (with_loss(whole), ""),
    (thinned(whole).replace("31.000000,50,1399.9,1,flap\n", "31"), "299 damaged lines"),
  )
  with_log(log_header + log, () => {
    run_with_keys("aaaa", troubles: troubles)
    expect has_flap_gain()
  })
}

test "after such a loss there's no signal, and the banner waits for moving" with scenarios {
  with_log(log_header, () => {
    program = start_live()
    append_text(with_loss(thinned(log_lines(slow_move())), end: 45))
    expect shows_banner(program, "WAITING: for the log to give `moving`")
    expect saved_statuses() == ["baseline pending"]
      and not program.terminal_output().contains("MOVE ON")
    append_text("45.000,50,,,\n")
    expect shows_banner(program, "WAITING: a line of the log can't be read")
  })
}

test "a last point is found in lines that now lack the state, but gives no signal" with scenarios {
  // The table has the false baseline that the loss would give if the state were carried over it.
  still_after_loss = log_lines(slow_move()).replace(",1,flap", ",0,baseline")
  with_log(log_header + with_loss(still_after_loss, end: 45), () => {
    run_with_keys("aaaa")
    before = saved_points()
    expect before is [_, last] and last.reading.force == 1400

    write_file("log.csv", log_header + with_loss(thinned(log_lines(slow_move())), end: 45))
    program = start_live()
    append_text("45.000,50,1400,0,baseline\n45.050,50,1400.1,,\n")
    expect shows(program, "SETTLING") and not program.terminal_output().contains("MOVE ON")
    expect saved_points() == before
  })
}

// A flap between two baselines. Its force and drag are functions of the time since it stopped.
fn flap_with(force: fn(F64) -> F64, drag: fn(F64) -> F64) -> List<Sample> {
  flap = after_move(shaped(32, 62, "flap", t => about(force(t), t), t => about(drag(t), t)))
  between_baselines(rounded(flap))
}

test "a force that keeps climbing or falling gives no point" with scenarios {
  (upset, slope, curve) =
    each((5.0, 0.07, 0.0), (0.0, 0.0, 0.007), (0.0, 0.0, 0.05), (0.0, 0.0, -0.05))
  samples = flap_with(t => 1500.0 + upset * (-t).exp() + slope * t + curve * t * t, _ => 500.0)
  with_log(whole_log(samples), () => {
    run_with_keys("aaaa", troubles: "1 hold ended unsettled, last at flap")
    expect saved_statuses() == ["baseline accepted", "baseline accepted"]
  })
}

test "an upset that dies away still gives one" with scenarios {
  samples = flap_with(t => 1500.0 + 5.0 * (-t).exp(), _ => 500.0)
  with_log(whole_log(samples), () => {
    run_with_keys("aaaa")
    expect saved_points() is [_, flap, _] and flap.reading.force == 1500
  })
}

test "a drag that keeps climbing gives no point" with scenarios {
  samples = flap_with(_ => 1506.0, t => 500.0 + 5.0 * (-t).exp() + 0.07 * t)
  with_log(whole_log(samples, drag_header), () => {
    run_with_keys("aaaa", "--drag-target 0.5", troubles: "1 hold ended unsettled, last at flap")
    expect not saved_table().contains("flap")
  })
}

// A flap of 6 N between two baselines, with `line` in place of the one at 31 s, which begins a
// move. The log has an empty note, and before that a steady drag if it's asked for.
fn noted_log(line: Str, has_drag: Bool = false) -> Text {
  header = log_header.replace("\n", if has_drag { ",drag_n,note\n" } else { ",note\n" })
  whole_log(flap_test()[..620], header) + "{line}\n" + log_lines(flap_test()[621..], header)
}

test "a note, a position or a comment that names columns costs just its own line" with scenarios {
  (line, has_drag) = each(
    (`31.000,50,,1,flap,,"no reading, force_n, drag_n"`, true),
    ("# zeroed, force_n, drag_n", true),
    (`31.000,,,1,flap,"speed_mps,force_n"`, false),
    ("31.000,50,,1,moving,force_n", false),
  )
  options = if has_drag { "--drag-target 0.2" } else { "" }
  with_log(noted_log(line, has_drag), () => {
    run_with_keys("aaaa", options, troubles: "1 damaged line")
    expect has_flap_gain()
  })
}

test "a real header that lacks a column still costs the rest of the log" with scenarios {
  lines = "time_s,speed_mps,lift_n,moving,position,note\n31.000,50,1505.900,1,flap,"
  with_log(noted_log(lines), () => {
    run_with_keys("aaaa", troubles: "1,241 damaged lines")
    expect saved_statuses() == ["baseline accepted"]
  })
}

// An unchanged car that shakes once a second. From `burst_ms` on, half a second of it is logged at
// 1,000 samples a second.
fn flap_with_burst(burst_ms: Int) -> List<Sample> {
  var samples = List<Sample>()
  for ms in 31_000..62_000 {
    if ms % 50 != 0 and not (burst_ms <= ms < burst_ms + 500) { continue }
    samples.push(Sample {
      time: Seconds.units(ms * 1000),
      speed: 50.0,
      force: 1500.0 + 1.2 * (tau * F64(ms - 32_000) / 1000.0).sin(),
      is_moving: ms < 32_000,
      position: "flap",
    })
  }

  between_baselines(rounded(samples))
}

test "a burst of faster samples makes no gain or loss" with scenarios {
  log = whole_log(flap_with_burst(each(37_000, 37_500)))
  with_log(log, () => {
    run_with_keys("aaaa")
    expect saved_points() is [_, flap, _] and flap.reading.force == 1500
    expect saved_table().contains(",undecided,bracketed,")
  })
}

test "a restart finds a last point that has a burst in it, and adds no other" with scenarios {
  samples = flap_with_burst(37_000).filter(sample => sample.time < 50)
  with_log(whole_log(samples), () => {
    run_with_keys("aaaa")
    before = saved_points()
    expect before is [_, flap] and flap.reading.force == 1500
    run_with_keys("")
    expect saved_points() == before
  })
}

test "a log whose lines end in a bare CR is refused, and no table is written" with scenarios {
  with_log(whole_log(flap_test()).replace("\n", "\r"), () => {
    outcome = run_command("watch log.csv results.csv")
    expect outcome.exit_code == 1 and outcome.stderr.contains("lines must end in LF or CRLF")
    expect read_file("results.csv") is none
  })
}

test "a CRLF whose LF hasn't arrived is waited for" with scenarios {
  (log, cut) = (whole_log(flap_test()).replace("\n", "\r\n"), log_header.size)
  with_log(log[..cut], () => {
    program = start_watching()
    expect log[..cut].ends_with("\r") and shows(program, "for the log to grow")
    scenarios.wait(1s)
    append_text(log[cut..])
    expect becomes_true(5s, () => saved_statuses().size == 3)
      and not screen(program).contains("damaged")
    quit_after(program, "aaa")
    expect has_flap_gain()
  })
}
