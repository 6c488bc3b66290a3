import ./helpers { drag_on }
import ./lines { LogReader }
import ./samples { Sample }
import ./setup { Setup }

const header = "time_s,speed_mps,force_n,moving,position"

// Reads a line that has only a header before it.
fn read_line(line: [u8], names: [u8] = header, setup: Setup = Setup {}) -> Sample? {
  var reader = LogReader.new(setup)
  expect reader.read(names) is none
  if reader.read(line) is some(:sample(sample)) { sample } else { none }
}

test "a line becomes a sample" {
  expect read_line("12.25,49.9,-1500.5,0,wing +2")
    == Sample { time: 12.25, speed: 49.9, force: -1500.5, is_moving: false, position: "wing +2" }
  expect read_line(`1,50,1.5e3,TRUE,"low, yawed"`)
    == Sample { time: 1, speed: 50.0, force: 1500.0, is_moving: true, position: "low, yawed" }
}

test "columns are found by name, and others are ignored" {
  names = "\u{feff}Moving, drag_n, force_n, speed_mps, time_s"
  expect read_line("0, 400, 1500, 50, 1799312400.001", names)
    == Sample { time: 1799312400.001, speed: 50.0, force: 1500.0, is_moving: false, position: "" }
}

test "a header that lacks a column is refused" {
  expect Columns.from_header("time_s,speed_mps,force_n") fails MissingColumn { name: "moving" }
  expect Columns.from_header(`"`) fails MissingColumn { name: "time_s" }
}

test "a damaged line isn't a sample" {
  line = each(
    "1,50,1500,0",
    "1,50,1500,0,a,b",
    "1,50,1500,,a",
    "1,50,1500,2,a",
    "1,50,NaN,0,a",
    "1,inf,1500,0,a",
    "1,50,1000000.1,0,a",
    "1e11,50,1500,0,a",
    "1e300,50,1500,0,a",
    `1,50,1500,0,"a`,
    header,
  )
  expect read_line(line) is none
}

test "moving is read by its value, however the number is written" {
  (sign, tenths, zeros) =
    (each("", "+", "-"), each(0, 1, 5, 9, 10, 11, 20, 100), "0".repeat(each(0, 1, 18)))
  cell = sign + each(
    "{tenths / 10}.{tenths % 10}{zeros}",
    "{zeros}{tenths / 10}.{tenths % 10}E+00",
    "{tenths}{zeros}e-{zeros.size + 1}",
  )
  expected: Bool? = if tenths == 0 {
    false
  } else if tenths == 10 and sign != "-" {
    true
  } else {
    none
  }

  expect read_line("1,50,1500, {cell} ,a")?.is_moving == expected
}

test "a number under moving that only rounds to 0 or 1 is damaged" {
  cell = each("1e-999", "0.99999999999999999999", "1.00000000000000000001")
  expect read_line("1,50,1500,{cell},a") is none
}

test "no line causes a panic" (line: List<u8>) { _ = read_line(line) }

// These are as a data system on Windows writes them, where ° is the one byte 0xb0.
test "a degree sign, an inch mark or a space doesn't make a line unreadable" {
  (cell, text) = each(
    (concat(["yaw 5", [u8(0xb0)]]), "yaw 5°"),
    (concat([`gurney 1/2"`]), `gurney 1/2"`),
    (concat([` "low, yawed"`]), "low, yawed"),
  )
  expected = Sample { time: 1, speed: 50.0, force: 1500.0, is_moving: false, position: text }
  expect read_line(concat(["1,50,1500,0,", cell])) == expected

  names = concat([header, ",", cell])
  expect read_line(concat(["1,50,1500,0,wing,", cell]), names)?.force == 1500.0
}

// Python's csv module ends lines in CR CR LF on Windows, and the feed only takes off the CR LF.
test "a spare carriage return doesn't make a line unreadable" {
  expect read_line("1,50,1500,0,wing\r", "{header}\r")?.position == "wing"
}

test "drag is read as the force is, but only when it's asked for" {
  (cell, expected) = each(
    (" -5.005e2", some(-500.5)),
    ("1000000", some(1_000_000.0)),
    ("1000000.1", none),
    ("", none),
    ("NaN", none),
    ("oops", none),
  )
  (names, line) = ("{header}, Drag_N", "1,50,1500,0,a,{cell}")
  expect read_line(line, names, drag_on)?.drag == expected
  expect read_line(line, names) == read_line("1,50,1500,0,a")
}
