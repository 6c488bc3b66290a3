import random
import system { FakeDisk }
import ./feed { Feed, append, drain, feed_of, header }
import ./helpers { drag_on, log_header }

with Fs, Disk, FileInfo, FileControl = FakeDisk.new()

// What each line says about the model, when they're read in turn with a block of 2 s.
fn states_of(lines: [Str]) -> List<Text> {
  var reader = LogReader.new(Setup { block: 2 })
  expect reader.read(log_header.trim()) is none
  lines.map(line => match (reader.read(line) else panic("it isn't blank")) {
    :sample(sample) => "{if sample.is_moving { "moving" } else { "still" }} at {sample.position}"
    :damaged(_) => "damaged"
  })
}

test "an empty moving is as on the line before, and so is an empty position beside it" {
  empty = each("", " ", "   ", `""`, `" "`)
  thin = "1,50,1500,{empty},{empty}"
  expect states_of(["1,50,1500,1,flap", thin, thin, "1,50,1500,0,flap", thin, thin])
    == List<Text>.filled(3, "moving at flap") + List<Text>.filled(3, "still at flap")
}

test "a name is read beside an empty moving, and a line that gives moving may have no name" {
  thin = "1,50,1500,,"
  expect states_of(["1,50,1500,0,flap", "1,50,1500,, wing", thin, "1,50,1500,0,", thin])
    == ["still at flap", "still at wing", "still at wing", "still at ", "still at "]
}

test "an empty moving is damaged until a line has given it" {
  expect states_of(["1,50,1500,,flap", "1,50,1500,,", "1,50,1500,0,", "1,50,1500,,"])
    == ["damaged", "damaged", "still at ", "still at "]
}

test "an empty moving doesn't reach back past a line that may have begun a move" {
  line = each(
    "1,50,15",
    "1,50,1500,1",
    "1,50,1500,1,flap,",
    "1,50,1500,l,flap",
    `1,50,1500,1,"flap`,
    "1,50,151.05,50,1500,,",
    "1.01.05,50,1500,,",
  )
  thin = "2,50,1500,,"
  expect states_of(["0,50,1500,0,flap", line, thin, "2,50,1500,,wing", "2,50,1500,0,wing", thin])
    == ["still at flap", "damaged", "damaged", "damaged", "still at wing", "still at wing"]
}

test "no number is filled in, but a line that lacks one still passes on the model's state" {
  numbers = each(",50,1500", "1,,1500", "1,50,", "1,50, ", ",,", "1,50,NaN", "1,50,2e6")
  (cells, after) = each(
    (",", "still at flap"),
    (",wing", "still at wing"),
    ("1,wing", "moving at wing"),
    ("0,", "still at "),
  )
  expect states_of(["0,50,1500,0,flap", "{numbers},{cells}", "2,50,1500,,"])
    == ["still at flap", "damaged", after]
}

test "an empty moving is filled in across a blank line, wherever a write ends" {
  lines = "0,50,1500,0\r\n\n1,50,1501,\r\n2,50,1502, \n".bytes
  cut = each(0..=lines.size)
  var feed = feed_of(header)
  append(lines[..cut])
  first = drain(edit feed)
  append(lines[cut..])
  expect first + drain(edit feed) == [some(1500.0), some(1501.0), some(1502.0)]
}

// Read by the old columns, the last header has an empty time and leaves `moving` empty.
test "an empty moving doesn't reach back past a later header" {
  first = "time_s,moving,speed_mps,force_n,a,b\n0,0,50,1500,,\n"
  (later, thin, whole) = each(
    ("time_s,moving,speed_mps,force_n,a,b", "1,,50,1501,,", "1,0,50,1502,,"),
    ("0.5,,50time_s,moving,speed_mps,force_n,a,b", "1,,50,1501,,", "1,0,50,1502,,"),
    (",,time_s,moving,speed_mps,force_n", ",,1,,50,1501", ",,1,0,50,1502"),
  )
  var feed = feed_of("{first}{later}\n{thin}\n{whole}\n{thin}\n")
  expect drain(edit feed) == [some(1500.0), none, none, some(1502.0), some(1501.0)]
}

type Name = unnamed | flap | wing
type Fault = intact | no_force | bad_flag | cut_short | after_header

// What the model was really doing, and how the data system logged that.
data Logged { is_moving: Bool, name: Name, repeats_state: Bool, fault: Fault }

test "whichever lines are damaged, a sample has the model's true state" (truths: List<Logged>) {
  names = "time_s,speed_mps,force_n,moving,position\n"
  var feed = feed_of(names), before = "", is_known = false
  for index, truth in truths {
    position = if truth.name is :unnamed { "" } else { truth.name.name }
    state = "{truth.is_moving},{position}"
    is_given = state != before or truth.repeats_state
    cells = if is_given { state } else { "," }
    before = state
    append(match truth.fault {
      :intact => "{index},50,{index},{cells}\n"
      :no_force => "{index},50,,{cells}\n"
      :bad_flag => "{index},50,{index},?{cells}\n"
      :cut_short => "{index},50\n"
      :after_header => "{names}{index},50,{index},{cells}\n"
    })

    if truth.fault is :after_header {
      expect feed.next() is some(:damaged(:unreadable))
      is_known = false
    }

    is_known = (is_known or is_given) and truth.fault is not :bad_flag | :cut_short
    line = feed.next() else panic("a whole line was added")
    expect (line is :sample(_)) == (is_known and truth.fault is not :no_force)
    if line is :sample(sample) {
      expect sample.is_moving == truth.is_moving and sample.position == position
      expect sample.force == F64(index)
    }
  }
}

// What came between a line and the one before. The model may have done anything during a break.
type Between = no_time | an_instant | just_a_block | over_a_block | lost_lines | step_back

data Timed { between: Between, is_moving: Bool, repeats_state: Bool, omits: Omitted? }
type Omitted = time | force

test "whichever lines are lost, a sample has the model's true state" (truths: List<Timed>) {
  var feed = feed_of("{header}0,50,1500,0\n", Setup {}), time = Seconds(0), logged_time = Seconds(0)
  var was_moving = false, is_known = true
  expect drain(edit feed).size == 1
  for truth in truths {
    time += match truth.between {
      :no_time => Seconds(0)
      :an_instant => 0.05
      :just_a_block => 0.5
      :over_a_block => 0.500001
      :lost_lines => 60
      :step_back => -0.000001
    }

    // A break shows only in a line that has a time, and a change during one isn't logged.
    has_time = truth.omits != :time
    is_break = has_time and (time < logged_time or time - logged_time > 0.5)
    is_given = truth.repeats_state or (truth.is_moving != was_moving and not is_break)
    was_moving = truth.is_moving
    if has_time { logged_time = time }

    time_cell = if has_time { "{time}" } else { "" }
    force_cell = if truth.omits == :force { "" } else { "1500" }
    append("{time_cell},50,{force_cell},{if is_given { "{truth.is_moving}" } else { "" }}\n")
    is_known = is_given or (is_known and not is_break)
    line = feed.next() else panic("a whole line was added")
    if line is :sample(sample) { expect sample.is_moving == truth.is_moving }
    expect (line is :sample(_)) == (is_known and truth.omits is none)
    expect (line is :damaged(:no_state(_))) == (not is_known and truth.omits is none)
  }
}

test "after a second header, a force isn't read from where the column used to be" {
  first = "time_s,speed_mps,force_n,drag_n,moving\n0,50,1500,1400,0\n"
  second = "time_s,speed_mps,drag_n,force_n,moving\n1,50,1400,1506,0\n"
  var feed = feed_of(first + second)
  expect drain(edit feed) == [some(1500.0), none, some(1506.0)]
}

test "the same header is known again, wherever a crash cut the line before it" {
  torn = "0.5,50,1500,0"[..each(0..=13)]
  var feed = feed_of(header + torn + each("", "\u{feff}") + header + "1,50,1506,0\n")
  expect drain(edit feed) == [none, some(1506.0)]
}

test "a new header that runs into an open quote still ends the old columns" {
  var feed = feed_of(header + `0,"5` + "time_s,force_n,speed_mps,moving\n1,1506,50,0\n")
  expect drain(edit feed) == [none, none]
}

test "a later header may add a column in front, and a damaged line isn't taken for one" {
  var feed = feed_of("{header}run,{header}moving,0,50,oops,0\nmoving,1,50,1506,0\n")
  expect drain(edit feed) == [none, none, some(1506.0)]
}

// What a data system adds to the log each time it's started. A crash may leave half a line.
data Session { order: u8, has_drag: Bool, has_force: Bool, crashes: Bool }

test "a force is only ever read from the column that its own header names" (later: List<Session>) {
  first = Session { order: 0, has_drag: true, has_force: true, crashes: false }
  var feed = feed_of(""), is_torn = false
  for session in [first] + later {
    var columns: List<(Text, Text)> = [("time_s", "1"), ("speed_mps", "50"), ("moving", "0")]
    columns.push(if session.has_force { ("force_n", "1500") } else { ("lift_n", "-1500") })
    if session.has_drag { columns.push(("drag_n", "400")) }
    var rng = random.new(Int(session.order))
    rng.shuffle(edit columns)
    append(columns.map(column => column.0).join(",") + "\n")
    _ = drain(edit feed)

    append(columns.map(column => column.1).join(",") + "\n")
    forces = drain(edit feed)
    if not session.has_force {
      expect forces == [none]
    } else if is_torn {
      // The header ran into the half line, so it may not be legible.
      expect forces == [some(1500.0)] or forces == [none]
    } else {
      expect forces == [some(1500.0)]
    }

    is_torn = session.crashes
    if is_torn { append("1,5") }
  }
}

test "with drag on, a log that has no drag_n is refused" {
  append("{header}0,50,1500,0\n")
  var feed = Feed.open("log.csv", drag_on)
  expect feed.next() fails :refused(:missing_column("drag_n"))
}

test "with drag on, lines are damaged from a later header that lacks a column until the next" {
  first = "time_s,speed_mps,force_n,drag_n,moving\n0,50,1500,500,0\n"
  lacking = each("time_s,speed_mps,force_n,side_n,moving", "time_s,drag_n,lift,air,flag")
  append("{first}{lacking}\n1,50,1501,9,0\ndrag_n,{header}502,2,50,1502,0\n")
  var feed = Feed.open("log.csv", drag_on), drags = List<F64?>()
  while feed.next() is some(line) {
    drags.push(if line is :sample(sample) { sample.drag } else { none })
  }

  expect drags == [some(500.0), none, none, none, some(502.0)]
}

type Word = time_s | speed_mps | force_n | drag_n | moving | position | flap
type Words = List<Word> where it.size <= 6
type Value = good | empty | garbled

// A line that may lack any of its values, and has free text in its other cells.
data Noted { values: [Value; 4], position: Words, note: Words, order: u8 }

fn cell_of(words: [Word]) -> Text {
  text = words.map(word => word.name).join(", ")
  if words.size > 1 { `"` + text + `"` } else { text }
}

test "no note, position or comment changes how later lines are read" (noted: Noted) {
  values = List.filled_by(4, i => match noted.values[i] {
    :good => Text(["1", "50", "1500", "0"][i])
    :empty => ""
    :garbled => "ERR"
  })

  // With only words in it, of which two are columns' names, the line would be a header.
  if values.all(value => value == "ERR") and noted.position.size == 1 and noted.note.size == 1 {
    return
  }

  // Each column's name, its cell on that line and its cell on the next.
  var columns: List<[Text; 3]> = [
    ["time_s", values[0], "2"],
    ["speed_mps", values[1], "50"],
    ["force_n", values[2], "1506"],
    ["moving", values[3], "0"],
    ["drag_n", values[2], "500"],
    ["position", cell_of(noted.position), "flap"],
    ["note", cell_of(noted.note), ""],
  ]
  var rng = random.new(Int(noted.order))
  rng.shuffle(edit columns)
  rows = List.filled_by(3, row => columns.map(column => column[row]).join(",") + "\n")
  comment = "# zeroed, {(noted.position + noted.note).map(word => word.name).join(", ")}\n"
  log = each(rows[0] + rows[1], rows[0] + comment, rows[0] + "#" + rows[1], comment + rows[0])
  var feed = feed_of(log + rows[2], each(Setup {}, drag_on))
  forces = drain(edit feed)
  expect forces.size == 2 and forces[1] == 1506.0
  if log.contains("#") { expect forces[0] is none }
}

test "a real header is known even if its names are all where ignored cells were" {
  first = "time_s,speed_mps,force_n,moving,a,b,c,d\n0,50,1500,0,,,,\n"
  var feed = feed_of("{first}a,b,c,d,time_s,speed_mps,force_n,moving\n1,50,9,0,1,50,1506,0\n")
  expect drain(edit feed) == [some(1500.0), none, some(1506.0)]
}

test "a quoted note isn't a header, even on a line that has run into another" {
  note = `"no reading, force_n, moving"`
  var feed = feed_of("time_s,speed_mps,force_n,moving,note\n0,50,1,50,,0,{note}\n2,50,1506,0,\n")
  expect drain(edit feed) == [none, some(1506.0)]
}

test "a first header may begin with #, but a line that does gives no sample or state" {
  var feed = feed_of("#,{header}1,0,50,1500,0\n#2,1,50,1501,0\n3,2,50,1502,\n\"#4\",3,50,1503,0\n")
  expect drain(edit feed) == [some(1500.0), none, none, some(1503.0)]
}
