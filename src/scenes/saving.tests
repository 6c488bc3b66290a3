// Saving the table, in spite of kills, failing disks and other programs.
import server/scenarios { becomes_true, read_file, set_disk_fault, write_file }
import ../helpers { log_lines, short_test, whole_log }
import ../main {
  append_text, quit_after, run_with_keys, saved_statuses, saved_table, screen, shows, start_live,
  start_watching, with_log,
}

const all_decided: List<Text> = [
  "baseline accepted", "wing accepted", "floor rejected", "baseline accepted",
]

type Meddling = removed | emptied | put_back | written_over
type Step = accept | meddle(Meddling)
type Steps = List<Step> where it.size <= 4

test "decisions are saved, even just before quitting" with scenarios {
  with_log(whole_log(short_test()), () => {
    run_with_keys("aara")
    expect saved_statuses() == all_decided
    expect saved_table().contains("1500.20,0.20,10.00,0.03,gain,bracketed")
  })
}

test "after a kill or a signal, a restart carries on with each point once" with scenarios {
  // These are just after the second point is taken, during the next move and during the next hold.
  stop = each(660, 820, 960)
  with_log(whole_log(short_test()[..stop]), () => {
    program = start_watching()
    expect shows(program, "wing")
    program.type_text("aa")
    expect becomes_true(200ms, () => saved_statuses() == all_decided[..2])
    program.signal(each(:kill, :term))
    expect program.wait_for_exit(5s) is not none

    append_text(log_lines(short_test()[stop..]))
    run_with_keys("ra")
    expect saved_statuses() == all_decided
  })
}

// This runs again for every fault. So its log has only every third sample, and it doesn't wait for
// that to go silent.
test "whatever the disk does, earlier decisions survive and no point is doubled" with scenarios {
  sparse = short_test().chunks(3).map(three => three[0])
  with_log(whole_log(sparse.filter(sample => sample.time < 40)), () => {
    quit_after(start_live(), "aa")
    append_text(log_lines(sparse.filter(sample => sample.time >= 40)))
    simulate(() => {
      program = start_watching()
      program.type_text("r")
      scenarios.wait(1s)
      program.signal(:kill)
    })

    // The rejection may or may not have been saved.
    floor = if saved_statuses().has("floor rejected") { "floor rejected" } else { "floor pending" }
    quit_after(start_live(), "")
    expect saved_statuses() == all_decided[..2] + [floor, "baseline pending"]
  })
}

test "a full disk is shown, and the save is made once there's room" with scenarios {
  with_log(whole_log(short_test()), () => {
    program = start_watching()
    expect shows(program, "floor")
    set_disk_fault(:full)
    program.type_text("aara")
    expect shows(program, "NOT SAVED")
    set_disk_fault(:ok)
    expect becomes_true(
      1s,
      () => saved_statuses() == all_decided and not screen(program).contains("NOT SAVED"),
    )
  })
}

test "of two monitors on one table, one saves, and the other prints its own" with scenarios {
  with_log(whole_log(short_test()), () => {
    programs = [start_watching(), start_watching()]
    expect programs.all(program => shows(program, "floor"))
    programs[0].type_text("aq")
    programs[1].type_text("rq")
    codes = programs.map(program => program.wait_for_exit(5s))
    winner = if codes[0] == 0 { 0 } else { 1 }
    expect codes[winner] == 0 and codes[1 - winner] == 1

    statuses = ["accepted", "rejected"]
    expect saved_statuses()[0] == "baseline {statuses[winner]}"
    expect programs[1 - winner].terminal_output().contains("1,baseline,true,{statuses[1 - winner]}")
  })
}

test "decisions aren't lost when an older table is saved over them after the last key"
    with scenarios {
  with_log(whole_log(short_test()), () => {
    program = start_watching()
    expect shows(program, "floor")
    older = read_file("results.csv") else panic("it's saved at the start")
    program.type_text("aara")
    expect becomes_true(1s, () => saved_statuses() == all_decided)
    write_file("results.csv", older)
    program.type_text("q")
    expect program.wait_for_exit(5s) == 1 and read_file("results.csv") == older
    expect program.terminal_output().contains("3,floor,false,rejected")
  })
}

test "whatever is done to the table, the decisions end up in it or printed" (steps: Steps)
    with scenarios {
  with_log(whole_log(short_test()), () => {
    program = start_watching()
    expect shows(program, "floor")
    first = read_file("results.csv") else panic("it's saved at the start")
    for step in steps {
      match step {
        :accept => program.type_text("a")
        :meddle(:removed) =>
          scenarios.main_host().edit_disk(disk => { _ = disk.files.swap_remove("results.csv") })
        :meddle(:emptied) => write_file("results.csv", "")
        :meddle(:put_back) => write_file("results.csv", first)
        :meddle(:written_over) => write_file("results.csv", "shopping list")
      }

      scenarios.wait(300ms)
    }

    before = read_file("results.csv")
    program.type_text("q")
    exit_code = program.wait_for_exit(5s)
    if exit_code != 0 {
      expect exit_code == 1 and before is some(theirs) and not theirs.is_empty()
      expect read_file("results.csv") == before
    }

    kept = if exit_code == 0 { read_file("results.csv") else "" } else { program.terminal_output() }
    expect kept.contains("4,baseline,true,")
    expect kept.count(",accepted,") == steps.count(step => step is :accept)
  })
}
