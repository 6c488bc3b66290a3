import ./baselines { Verdict }
import ./helpers { baseline_at, force_of, point_at, reading_at, results_of, with_drag }
import ./results { Point, Status }
import ./setup { Better, Precision, Repeat }
import ./units { Force }

fn trading(exchange: Exchange?, repeat: Repeat = 0) -> Setup {
  Setup { drag: Precision { target: 0.2, repeat }, exchange }
}

// Every run is within 0.01 N, and the point is halfway between the two baselines.
fn comparisons_of(
  force: Force,
  drag: Force,
  setup: Setup,
  later_drag: Force = 500,
  later_status: Status = :accepted,
) -> Comparisons {
  points = [
    with_drag(baseline_at(0, 1500), 500),
    with_drag(point_at(50, force), drag),
    with_drag(baseline_at(100, 1500, later_status), later_drag),
  ]
  Comparer.of(results_of(points), setup).compare(points[1].reading, setup)
}

test "the net is the force's gain plus the exchange times the drag's" {
  (setup, amount, uncertainty, verdict) = each(
    (trading(3), Newtons(3), Newtons(0.12), Verdict.gain),
    (trading(6), Newtons(0), Newtons(0.21), Verdict.undecided),
    (trading(8), Newtons(-2), Newtons(0.27), Verdict.loss),
    (trading(3, repeat: 1), Newtons(3), Newtons(3.72), Verdict.undecided),
    // The uncertainty is 0.0303 N before it's rounded up.
    (trading(0.01), Newtons(5.99), Newtons(0.04), Verdict.gain),
    // Each of these just equals its uncertainty.
    (trading(5.79), Newtons(0.21), Newtons(0.21), Verdict.undecided),
    (trading(6.22), Newtons(-0.22), Newtons(0.22), Verdict.undecided),
  )
  found = comparisons_of(1506, 501, setup)
  expect found.net == Gain { amount, uncertainty, verdict, is_provisional: false }
  expect found.force == comparisons_of(1506, 501, Setup {}).force
}

test "a net is rounded to the nearest 0.01 N, and a tie to the even one" {
  (force, drag, net) = each(
    (Force(1500), Force(499.51), Newtons(0)),
    (Force(1500), Force(499.49), Newtons(0.01)),
    (Force(1500), Force(500.51), Newtons(-0.01)),
    (Force(1500), Force(499.5), Newtons(0)),
    (Force(1500.01), Force(499.5), Newtons(0.02)),
  )
  expect comparisons_of(force, drag, trading(0.01)).net?.amount == net
}

test "there's no net without an exchange" {
  found = comparisons_of(1506, 501, trading(none))
  expect found.drag?.gain.verdict == :loss and found.net is none
}

test "less drag is a gain whichever way the force is better, and --repeat isn't the drag's" {
  better = each(Better.all)
  found = comparisons_of(1506, 499, Setup { ..trading(3), better, force: Precision { repeat: 2 } })
  expect found.drag is some(drag) and drag.gain.amount == 1 and drag.gain.uncertainty == 0.03
  expect found.net?.amount == if better is :more { 9 } else { -3 }
}

test "drag has its own drift, and is provisional along with the force and the net" {
  bracketed = comparisons_of(1500, 500, trading(3), later_drag: 502)
  expect bracketed.force?.gain.verdict == :undecided
    and bracketed.drag == Comparison {
      reference: 501,
      drift: 1,
      gain: Gain { amount: 1, uncertainty: 0.03, verdict: :gain, is_provisional: false },
    }

  status = each(Status.pending, :rejected)
  unsure = comparisons_of(1500, 500, trading(3), later_drag: 502, later_status: status)
  expect unsure.drag is some(drag) and drag.gain.amount == 0 and drag.gain.verdict == :undecided
  expect unsure.drag?.gain.is_provisional == true and unsure.net?.is_provisional == true
}

test "how well the baselines repeat is worked out separately for the force and the drag" {
  points = [
    with_drag(baseline_at(0, 1500), 500),
    with_drag(baseline_at(100, 1503), 503),
    with_drag(baseline_at(200, 1506), 500),
  ]
  comparer = Comparer.of(results_of(points), trading(3))
  expect comparer.force.repeatability == 0.01 and comparer.drag.repeatability == 4.9
}

test "the largest forces, uncertainties and exchange give a net" {
  points = [with_drag(baseline_at(0, -2_000_000), 2_000_000)]
  reading = with_drag(point_at(50, 2_000_000), -2_000_000).reading
  setup = Setup { ..trading(1000, repeat: 10_000_000), force: Precision { repeat: 10_000_000 } }
  expect Comparer.of(results_of(points), setup).compare(reading, setup).net == Gain {
    amount: 4_004_000_000,
    uncertainty: 14_156_277_765.63,
    verdict: :undecided,
    is_provisional: true,
  }
}

data Planned { force: i16, drag: i16, is_baseline: Bool, status: Status }

test "drag is compared as a monitor of the drag alone would compare it" (
  plan: List<Planned>,
  repeat: Repeat,
) {
  var both = List<Point>(), alone = List<Point>()
  for i, run in plan {
    point = Point {
      ..baseline_at(i * 20, Force(run.force), run.status),
      is_baseline: run.is_baseline,
    }

    both.push(with_drag(point, Force(run.drag), 0.3))
    alone.push(Point { ..point, reading: reading_at(i * 20, Force(run.drag)) })
  }

  setup = trading(3, repeat)
  comparer = Comparer.of(results_of(both), setup)
  plain = Baselines.of(results_of(alone), repeat, :force)
  for i, point in both {
    found = comparer.compare(point.reading, setup)
    expect found.drag == plain.compare(force_of(alone[i].reading), :less)
    expect found.net?.is_provisional == found.force?.gain.is_provisional
  }
}
