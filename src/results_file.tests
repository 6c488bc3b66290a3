import sim
import system { FakeDisk }
import ./helpers { baseline_at, point_at, results_of }

with Fs, Disk, FileInfo, FileControl = FakeDisk.new()

test "a table that another program has changed isn't overwritten, even if it's an earlier one" {
  points = [baseline_at(10, 1500), point_at(30, 1505), point_at(50, 1507)]
  var file = open("results.csv", Setup {}).0
  file.save_changes(results_of(points[..1]), Setup {})
  earlier = io.read_text("results.csv")
  file.save_changes(results_of(points[..2]), Setup {})

  theirs = each(earlier, earlier.replace("accepted", "rejected"), "shopping list")
  io.save("results.csv", theirs)
  expect file.save_changes(results_of(points), Setup {}) fails Unusable {
    reason: "another program has changed it",
  }

  expect io.read_text("results.csv") == theirs
}

// A save that fails may or may not have taken effect, and mustn't pass for another program's.
test "a save that succeeded survives a power cut, and one that failed can be made later" {
  points = [baseline_at(10, 1500), point_at(30, 1505), point_at(50, 1507), point_at(70, 1509)]
  var file = open("results.csv", Setup {}).0, saved = 0
  simulate(
    () => for count in 1..=3 {
      file.save_changes(results_of(points[..count]), Setup {}) catch _ { continue }
      saved = count
    }
  )

  if each(true, false) {
    file.save_changes(results_of(points), Setup {})
    saved = 4
  }

  Disk.restart(Sim.below(9))
  found = open("results.csv", Setup {}).1.points
  expect found.size >= saved and points.starts_with(found)
}
