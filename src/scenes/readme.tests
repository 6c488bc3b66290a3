// The examples in README.md.
import server/scenarios
import ../main { quit_after, saved_table, shows, shows_row, start_watching, with_log }

const example_log: [u8] = embed "../../examples/samples.csv"

fn with_example(story: fn()) { with_log(example_log.utf8_lossy(), () => story()) }

test "README.md's first example gives the gains that it shows" with scenarios {
  with_example(() => {
    program = start_watching()
    program.type_text("aa")
    expect shows_row(program, "2 flap 1506.29 0.11 +6.21 0.18 gain provisional accepted")
    program.type_text("a")
    expect shows_row(program, "1 baseline 1500.08 0.13 baseline 0.00 N accepted")
    expect shows_row(program, "2 flap 1506.29 0.11 +5.91 0.15 gain bracketed accepted")
    expect shows_row(program, "3 baseline 1500.66 0.12 baseline +0.58 N accepted")
    quit_after(program, "")
    expect saved_table().contains(",5.91,0.15,gain,bracketed,")
  })
}

test "README.md's example with drag gives the net that it shows" with scenarios {
  with_example(() => {
    program = start_watching("--drag-target 0.2 --exchange 3")
    program.type_text("aaa\x1b[A\x1b[A")
    expect shows(program, "Force +5.92 ± 0.15 N, gain · Drag -1.04 ± 0.09 N, loss")
    expect shows(program, "Net +2.80 ± 0.42 N, gain")
  })
}
