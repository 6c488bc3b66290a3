const header = "time_s,speed_mps,force_n,moving,position"

// Reads a line that has none before it.
fn Columns.read_first(self, line: [u8]) -> Sample? {
  var trail = Trail {}
  if @read(line, edit trail, 0.5) is :sample(sample) { sample } else { none }
}

fn read_line(line: [u8]) -> Sample? { Columns.from_header(header).read_first(line) }

test "a line becomes a sample" {
  expect read_line("12.25,49.9,-1500.5,0,wing +2")
    == Sample { time: 12.25, speed: 49.9, force: -1500.5, is_moving: false, position: "wing +2" }
  expect read_line(`1,50,1.5e3,TRUE,"low, yawed"`)
    == Sample { time: 1, speed: 50.0, force: 1500.0, is_moving: true, position: "low, yawed" }
}

test "columns are found by name, and others are ignored" {
  columns = Columns.from_header("\u{feff}Moving, drag_n, force_n, speed_mps, time_s")
  expect columns.read_first("0, 400, 1500, 50, 1799312400.001")
    == Sample { time: 1799312400.001, speed: 50.0, force: 1500.0, is_moving: false, position: "" }
}

test "a header that lacks a column is refused" {
  expect Columns.from_header("time_s,speed_mps,force_n") fails MissingColumn { name: "moving" }
  expect Columns.from_header(`"`) fails MissingColumn { name: "time_s" }
}

test "a damaged line isn't a sample" {
  line = each(
    "1,50,1500,0",
    "1,50,1500,0,a,b",
    "1,50,1500,,a",
    "1,50,1500,2,a",
    "1,50,NaN,0,a",
    "1,inf,1500,0,a",
    "1,50,1000000.1,0,a",
    "1e11,50,1500,0,a",
    "1e300,50,1500,0,a",
    `1,50,1500,0,"a`,
    header,
  )
  expect read_line(line) is none
}

test "moving is read by its value, however the number is written" {
  (sign, tenths, zeros) =
    (each("", "+", "-"), each(0, 1, 5, 9, 10, 11, 20, 100), "0".repeat(each(0, 1, 18)))
  cell = sign + each(
    "{tenths / 10}.{tenths % 10}{zeros}",
    "{zeros}{tenths / 10}.{tenths % 10}E+00",
    "{tenths}{zeros}e-{zeros.size + 1}",
  )
  expected: Bool? = if tenths == 0 {
    false
  } else if tenths == 10 and sign != "-" {
    true
  } else {
    none
  }

  expect read_line("1,50,1500, {cell} ,a")?.is_moving == expected
}

test "a number under moving that only rounds to 0 or 1 is damaged" {
  cell = each("1e-999", "0.99999999999999999999", "1.00000000000000000001")
  expect read_line("1,50,1500,{cell},a") is none
}

test "no line causes a panic" (line: List<u8>) { _ = read_line(line) }

// These are as a data system on Windows writes them, where ° is the one byte 0xb0.
test "a degree sign, an inch mark or a space doesn't make a line unreadable" {
  (cell, text) = each(
    (concat(["yaw 5", [u8(0xb0)]]), "yaw 5°"),
    (concat([`gurney 1/2"`]), `gurney 1/2"`),
    (concat([` "low, yawed"`]), "low, yawed"),
  )
  expected = Sample { time: 1, speed: 50.0, force: 1500.0, is_moving: false, position: text }
  expect read_line(concat(["1,50,1500,0,", cell])) == expected

  columns = Columns.from_header(concat([header, ",", cell]))
  expect columns.read_first(concat(["1,50,1500,0,wing,", cell]))?.force == 1500.0
}

// Python's csv module ends lines in CR CR LF on Windows, and the feed only takes off the CR LF.
test "a spare carriage return doesn't make a line unreadable" {
  expect Columns.from_header("{header}\r").read_first("1,50,1500,0,wing\r")?.position == "wing"
}

test "drag is read as the force is, but only when it's asked for" {
  (cell, expected) = each(
    (" -5.005e2", some(-500.5)),
    ("1000000", some(1_000_000.0)),
    ("1000000.1", none),
    ("", none),
    ("NaN", none),
    ("oops", none),
  )
  (names, line) = ("{header}, Drag_N", "1,50,1500,0,a,{cell}")
  expect Columns.from_header(names, reads_drag: true).read_first(line)?.drag == expected
  expect Columns.from_header(names).read_first(line) == read_line("1,50,1500,0,a")
}

// What each line says about the model, when they're read in turn with a block of 2 s.
fn states_of(lines: [Str]) -> List<Text> {
  columns = Columns.from_header(header)
  var trail = Trail {}
  lines.map(line => match columns.read(line, edit trail, 2) {
    :sample(sample) => "{if sample.is_moving { "moving" } else { "still" }} at {sample.position}"
    :stateless(_) | :damaged => "damaged"
  })
}

test "an empty moving is as on the line before, and so is an empty position beside it" {
  empty = each("", " ", "   ", `""`, `" "`)
  thin = "1,50,1500,{empty},{empty}"
  expect states_of(["1,50,1500,1,flap", thin, thin, "1,50,1500,0,flap", thin, thin])
    == List<Text>.filled(3, "moving at flap") + List<Text>.filled(3, "still at flap")
}

test "a name is read beside an empty moving, and a line that gives moving may have no name" {
  thin = "1,50,1500,,"
  expect states_of(["1,50,1500,0,flap", "1,50,1500,, wing", thin, "1,50,1500,0,", thin])
    == ["still at flap", "still at wing", "still at wing", "still at ", "still at "]
}

test "an empty moving is damaged until a line has given it" {
  expect states_of(["1,50,1500,,flap", "1,50,1500,,", "1,50,1500,0,", "1,50,1500,,"])
    == ["damaged", "damaged", "still at ", "still at "]
}

test "an empty moving doesn't reach back past a line that may have begun a move" {
  line = each(
    "1,50,15",
    "1,50,1500,1",
    "1,50,1500,1,flap,",
    "1,50,1500,l,flap",
    `1,50,1500,1,"flap`,
    "1,50,151.05,50,1500,,",
    "1.01.05,50,1500,,",
  )
  thin = "2,50,1500,,"
  expect states_of(["0,50,1500,0,flap", line, thin, "2,50,1500,,wing", "2,50,1500,0,wing", thin])
    == ["still at flap", "damaged", "damaged", "damaged", "still at wing", "still at wing"]
}

test "no number is filled in, but a line that lacks one still passes on the model's state" {
  numbers = each(",50,1500", "1,,1500", "1,50,", "1,50, ", ",,", "1,50,NaN", "1,50,2e6")
  (cells, after) = each(
    (",", "still at flap"),
    (",wing", "still at wing"),
    ("1,wing", "moving at wing"),
    ("0,", "still at "),
  )
  expect states_of(["0,50,1500,0,flap", "{numbers},{cells}", "2,50,1500,,"])
    == ["still at flap", "damaged", after]
}
