import system { FakeDisk }

with Fs, Disk, FileInfo, FileControl = FakeDisk.new()

pub const header = "time_s,speed_mps,force_n,moving\n"

pub fn append(bytes: [u8]) { io.open_to_write("log.csv").add(bytes) }

// The block is long, so that times can be whole seconds and leave no gap.
pub fn feed_of(text: Str, setup: Setup = Setup { block: 10 }) -> Feed {
  append(text)
  Feed.open("log.csv", setup)
}

// The force on each line that has arrived, or none for a damaged one.
pub fn drain(edit feed: Feed) -> List<F64?> {
  var forces = List<F64?>()
  while feed.next() is some(line) {
    forces.push(if line is :sample(sample) { sample.force } else { none })
  }

  forces
}

test "lines are the same wherever a write ends" {
  log = "{header}0,50,1500,0\r\n\n1,50,oops,0\n2,50,1502,0\n3,50,15".bytes
  cut = each(0..80)
  var feed = feed_of("")
  append(log[..min(cut, log.size)])
  first = drain(edit feed)
  append(log[min(cut, log.size)..])
  expect first + drain(edit feed) == [some(1500.0), none, some(1502.0)]
}

test "a log that's longer than one read is read whole" {
  var feed = feed_of(header + "0,50,1500,0\n".repeat(5000))
  expect drain(edit feed).count(force => force == 1500.0) == 5000
}

test "a log that's missing or is a folder is refused" {
  expect Feed.open("log.csv", Setup {}) fails :unreadable(_)
  io.make_folders("logs")
  expect Feed.open("logs", Setup {}) fails :not_a_file
}

test "a wrong header stops the feed for good" {
  var feed = feed_of("time_s,force_n\n{header}0,50,1500,0\n")
  expect feed.next() fails :refused(:missing_column("speed_mps"))
  expect feed.next() fails :refused(:missing_column("speed_mps"))
}

test "a log that was replaced or cut short isn't read on" {
  var feed = feed_of("{header}0,50,1500,0\n")
  expect drain(edit feed).size == 1
  if each(true, false) {
    io.save("log.csv", header + "0,50,9,0\n".repeat(9))
  } else {
    io.open_to_write("log.csv").resize(0)
  }

  expect feed.next() fails :replaced
  append("0,50,9,0\n".repeat(9))
  expect feed.next() fails :replaced
}

test "a log that was written over between two reads isn't read on, though it's no shorter" {
  var feed = feed_of("{header}0,50,1500,0\n")
  expect drain(edit feed).size == 1
  io.open_to_write("log.csv").resize(0)
  append(header + "0,50,1700,0\n".repeat(each(1, 9)))
  expect feed.next() fails :replaced
}

type Ending = lf | crlf | cr_crlf | lf_cr | cr

table text_of(ending: Ending) -> Str {
  :lf      => "\n"
  :crlf    => "\r\n"
  :cr_crlf => "\r\r\n"
  :lf_cr   => "\n\r"
  :cr      => "\r"
}

test "however its lines end and its writes are cut, a log gives its samples or a reason" {
  (first, rest, last) = (each(Ending.all), each(Ending.all), each("", "\n"))
  lines = ["0,50,1500,0", "1,50,1501,0"].map(line => "{line}{text_of(rest)}").join("")
  log = header.replace("\n", text_of(first)) + lines + last
  var feed = feed_of(""), forces = List<F64?>(), problem = ""
  for piece in log.bytes.chunks(each(1, 7, 100)) {
    append(piece)
    problem = ""
    forces += drain(edit feed) catch e {
      problem = "{e}"
      []
    }

    if first != :cr and rest != :cr { expect problem == "" }
  }

  if first == :cr or (rest == :cr and last == "") {
    expect forces.is_empty() and problem.contains("must end in LF or CRLF")
  } else if rest == :cr {
    // The LF makes them one line, which is like any other that has a stray CR in it.
    expect forces == [none] and problem == ""
  } else {
    expect forces == [some(1500.0), some(1501.0)]
  }
}
