import ./baselines { Baselines }
import ./helpers { drag_on, force_of }
import ./outcomes { Comparer }
import ./results { Status }
import ./setup { Setup }
import ./watch { Watch }

// Decides each point as soon as it's taken.
fn played(seed: Int, decisions: [Status], setup: Setup = Setup {}) -> App {
  var tunnel = Tunnel.new(seed), app = App.new(Watch.new(setup))
  for taken, status in decisions {
    while app.points().size == taken { tunnel.run(edit app, 1) }
    app.decide(status)
  }

  app
}

test "the crew waits for a decision, and repeats a position that was rejected" {
  var tunnel = Tunnel.new(1), app = App.new(Watch.new(Setup {}))
  tunnel.run(edit app, 300)
  expect app.points().size == 1

  positions =
    played(1, [:accepted, :rejected, :accepted, :accepted]).points().map(point => point.position)
  expect positions == ["baseline", "rear wing +1", "rear wing +1", "taped seams"]
}

test "the demo's true gains are found in spite of drift" {
  var within = 0, undecided = 0
  for seed in 0..50 {
    app = played(seed, List.filled(7, Status.accepted))
    baselines = Baselines.of(app.watch.results, 0, :force)
    for index in [1, 2, 4, 5] {
      found = baselines.compare(force_of(app.points()[index].reading), :more)
        else panic("it has baselines")
      expect not found.gain.is_provisional
      if (F64(found.gain.amount) - plan[index].1).abs() <= F64(found.gain.uncertainty) {
        within += 1
      }

      if found.gain.verdict is :undecided { undecided += 1 }
      if index != 2 {
        expect found.gain.verdict == if index == 5 { :loss } else { :gain }
      }
    }
  }

  expect within >= 180 and undecided >= 45
}

test "the demo's true changes in drag are found in spite of drift" {
  var within = 0
  for seed in 0..50 {
    app = played(seed, List.filled(7, Status.accepted), drag_on)
    comparer = Comparer.of(app.watch.results, drag_on)
    for index in [1, 2, 4, 5] {
      found =
        comparer.compare(app.points()[index].reading, drag_on).drag else panic("it has baselines")
      if (F64(found.gain.amount) + plan[index].2).abs() <= F64(found.gain.uncertainty) {
        within += 1
      }

      if index != 4 {
        expect found.gain.verdict == if index == 2 { :gain } else { :loss }
      }
    }
  }

  expect within >= 180
}
