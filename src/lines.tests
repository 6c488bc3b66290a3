import ./helpers { log_header }

// What each line says about the model, when they're read in turn with a block of 2 s.
fn states_of(lines: [Str]) -> List<Text> {
  var reader = LogReader.new(Setup { block: 2 })
  expect reader.read(log_header.trim()) is none
  lines.map(line => match (reader.read(line) else panic("it isn't blank")) {
    :sample(sample) => "{if sample.is_moving { "moving" } else { "still" }} at {sample.position}"
    :damaged(_) => "damaged"
  })
}

test "an empty moving is as on the line before, and so is an empty position beside it" {
  empty = each("", " ", "   ", `""`, `" "`)
  thin = "1,50,1500,{empty},{empty}"
  expect states_of(["1,50,1500,1,flap", thin, thin, "1,50,1500,0,flap", thin, thin])
    == List<Text>.filled(3, "moving at flap") + List<Text>.filled(3, "still at flap")
}

test "a name is read beside an empty moving, and a line that gives moving may have no name" {
  thin = "1,50,1500,,"
  expect states_of(["1,50,1500,0,flap", "1,50,1500,, wing", thin, "1,50,1500,0,", thin])
    == ["still at flap", "still at wing", "still at wing", "still at ", "still at "]
}

test "an empty moving is damaged until a line has given it" {
  expect states_of(["1,50,1500,,flap", "1,50,1500,,", "1,50,1500,0,", "1,50,1500,,"])
    == ["damaged", "damaged", "still at ", "still at "]
}

test "an empty moving doesn't reach back past a line that may have begun a move" {
  line = each(
    "1,50,15",
    "1,50,1500,1",
    "1,50,1500,1,flap,",
    "1,50,1500,l,flap",
    `1,50,1500,1,"flap`,
    "1,50,151.05,50,1500,,",
    "1.01.05,50,1500,,",
  )
  thin = "2,50,1500,,"
  expect states_of(["0,50,1500,0,flap", line, thin, "2,50,1500,,wing", "2,50,1500,0,wing", thin])
    == ["still at flap", "damaged", "damaged", "damaged", "still at wing", "still at wing"]
}

test "no number is filled in, but a line that lacks one still passes on the model's state" {
  numbers = each(",50,1500", "1,,1500", "1,50,", "1,50, ", ",,", "1,50,NaN", "1,50,2e6")
  (cells, after) = each(
    (",", "still at flap"),
    (",wing", "still at wing"),
    ("1,wing", "moving at wing"),
    ("0,", "still at "),
  )
  expect states_of(["0,50,1500,0,flap", "{numbers},{cells}", "2,50,1500,,"])
    == ["still at flap", "damaged", after]
}
