const header = "time_s,speed_mps,force_n,moving,position"

fn read_line(line: [u8]) -> Sample? { Columns.from_header(header).read(line) }

test "a line becomes a sample" {
  expect read_line("12.25,49.9,-1500.5,0,wing +2")
    == Sample { time: 12.25, speed: 49.9, force: -1500.5, is_moving: false, position: "wing +2" }
  expect read_line(`1,50,1.5e3,TRUE,"low, yawed"`)
    == Sample { time: 1, speed: 50.0, force: 1500.0, is_moving: true, position: "low, yawed" }
}

test "columns are found by name, and others are ignored" {
  columns = Columns.from_header("\u{feff}Moving, drag_n, force_n, speed_mps, time_s")
  expect columns.read("0, 400, 1500, 50, 1799312400.001")
    == Sample { time: 1799312400.001, speed: 50.0, force: 1500.0, is_moving: false, position: "" }
}

test "a header that lacks a column is refused" {
  expect Columns.from_header("time_s,speed_mps,force_n") fails MissingColumn { name: "moving" }
  expect Columns.from_header(`"`) fails MissingColumn { name: "time_s" }
}

test "a damaged line isn't a sample" {
  line = each(
    "1,50,1500,0",
    "1,50,1500,0,a,b",
    "1,50,1500,,a",
    "1,50,1500,2,a",
    "1,50,NaN,0,a",
    "1,inf,1500,0,a",
    "1,50,1000000.1,0,a",
    "1e11,50,1500,0,a",
    "1e300,50,1500,0,a",
    `1,50,1500,0,"a`,
    header,
  )
  expect read_line(line) is none
}

test "no line causes a panic" (line: List<u8>) { _ = read_line(line) }
