// The results table as CSV. It's both what the team reads and what a restart carries on from.
import csv
import format
import ./baselines { Verdict }
import ./outcomes { Comparer, Outcome }
import ./results { Point, Results, Status }
import ./settling { Average, Reading }
import ./setup { Better, Exchange, Setup }
import ./units { Force, Newtons, Time, Uncertainty }

// The comparison's columns, from `reference_n` to `correction`, are worked out again at each save.
data Row {
  point: Size,
  position: Text,
  baseline: Bool,
  status: Status,
  force_n: Force,
  uncertainty_n: Uncertainty,
  reference_n: Newtons?,
  drift_n: Newtons?,
  gain_n: Newtons?,
  gain_uncertainty_n: Newtons?,
  verdict: Verdict?,
  correction: Text?,
  from_s: Time,
  to_s: Time,
  samples: Size,
  test_speed_mps: F64,
  better: Better,
}

Row is csv.Csv { is_saved = true }

// A row with drag on. The columns from `drag_reference_n` on are worked out again at each save.
data DragRow {
  usual: format.Flat<Row>,
  drag_n: Force,
  drag_uncertainty_n: Uncertainty,
  drag_reference_n: Newtons?,
  drag_drift_n: Newtons?,
  drag_gain_n: Newtons?,
  drag_gain_uncertainty_n: Newtons?,
  drag_verdict: Verdict?,
  net_n: Newtons?,
  net_uncertainty_n: Newtons?,
  net_verdict: Verdict?,
  exchange: Exchange?,
}

DragRow is csv.Csv { is_saved = true }

pub data Unusable { reason: Text }

pub fn encode(all: Results, setup: Setup) -> Text {
  claim before row_for(number, point, outcome, used) {
    point == all.points[number - 1]
      and outcome == Comparer.of(all, setup).outcome_of(point, setup)
      and identical(used, setup)
  }

  claim before drag_row_for(usual, point, outcome, used) {
    last row_for(point: point, outcome: outcome) returned row
      and identical(usual, row)
      and identical(used, setup)
  }

  claim row_for.calls.size == all.points.size
  claim drag_row_for.calls.size == if setup.drag is none { 0 } else { all.points.size }

  comparer = Comparer.of(all, setup)
  var writer = csv.Writer.for_people(',', line_ending: :lf)
  if setup.drag is none { writer.write_header<Row>() } else { writer.write_header<DragRow>() }
  for index, point in all.points {
    outcome = comparer.outcome_of(point, setup)
    row = row_for(index + 1, point, outcome, setup)
    {
      if setup.drag is none {
        writer.write_record(row)
      } else {
        writer.write_record(drag_row_for(row, point, outcome, setup))
      }
    } catch e {
      panic("a row can always be written, but {e}")
    }
  }

  writer.take_text()
}

fn row_for(number: Size, point: Point, outcome: Outcome, setup: Setup) -> Row {
  // A row has the point's own measurement and status.
  claim point.reading.force == Average { value: result.force_n, uncertainty: result.uncertainty_n }
  claim result.from_s == point.reading.from and result.to_s == point.reading.to
  claim result.samples == point.reading.count and result.position == point.position
  claim result.status == point.status and result.baseline == point.is_baseline

  // Its comparison is the outcome's, and a baseline has none.
  claim if outcome is :change(all) and all.force is some(comparison) {
    result.reference_n == some(Newtons(comparison.reference))
      and result.drift_n == comparison.drift
      and result.gain_n == comparison.gain.amount
      and result.gain_uncertainty_n == comparison.gain.uncertainty
      and result.verdict == comparison.gain.verdict
      and result.correction
        == some(if comparison.gain.is_provisional { "provisional" } else { "bracketed" })
  } else {
    result.gain_n is none and result.verdict is none and result.correction is none
  }

  reading = point.reading
  found = outcome.comparison_of(:force)
  Row {
    point: number,
    position: point.position,
    baseline: point.is_baseline,
    status: point.status,
    force_n: reading.force.value,
    uncertainty_n: reading.force.uncertainty,
    reference_n: found.map(comparison => Newtons(comparison.reference)),
    drift_n: outcome.drift_of(:force),
    gain_n: found?.gain.amount,
    gain_uncertainty_n: found?.gain.uncertainty,
    verdict: found?.gain.verdict,
    correction: found.map(comparison => Text(comparison.gain.correction())),
    from_s: reading.from,
    to_s: reading.to,
    samples: reading.count,
    test_speed_mps: setup.speed,
    better: setup.better,
  }
}

fn drag_row_for(usual: Row, point: Point, outcome: Outcome, setup: Setup) -> DragRow {
  claim identical(result.usual.value, usual) and result.exchange == setup.exchange
  claim point.reading.drag
    == Average { value: result.drag_n, uncertainty: result.drag_uncertainty_n }

  // Its comparison and its net are the outcome's, and a baseline has neither.
  claim if outcome is :change(all) and all.drag is some(comparison) {
    result.drag_reference_n == some(Newtons(comparison.reference))
      and result.drag_drift_n == comparison.drift
      and result.drag_gain_n == comparison.gain.amount
      and result.drag_gain_uncertainty_n == comparison.gain.uncertainty
      and result.drag_verdict == comparison.gain.verdict
  } else {
    result.drag_gain_n is none and result.drag_verdict is none
  }

  claim if outcome is :change(all) and all.net is some(net) {
    result.net_n == net.amount
      and result.net_uncertainty_n == net.uncertainty
      and result.net_verdict == net.verdict
  } else {
    result.net_n is none and result.net_uncertainty_n is none and result.net_verdict is none
  }

  drag = point.reading.drag else panic("with drag on, every point has a drag")
  (found, net) = (outcome.comparison_of(:drag), outcome.net())
  DragRow {
    usual: format.Flat(usual),
    drag_n: drag.value,
    drag_uncertainty_n: drag.uncertainty,
    drag_reference_n: found.map(comparison => Newtons(comparison.reference)),
    drag_drift_n: outcome.drift_of(:drag),
    drag_gain_n: found?.gain.amount,
    drag_gain_uncertainty_n: found?.gain.uncertainty,
    drag_verdict: found?.gain.verdict,
    net_n: net?.amount,
    net_uncertainty_n: net?.uncertainty,
    net_verdict: net?.verdict,
    exchange: setup.exchange,
  }
}

// Fails for anything that the next save would lose or misstate.
pub fn decode(bytes: [u8], setup: Setup) -> Results {
  var all = Results.new()
  for index, (row, drag) in read_rows(bytes) {
    if drag is none and setup.drag is not none {
      fail Unusable { reason: "it was made without --drag-target, so its points have no drag" }
    }

    if drag is not none and setup.drag is none {
      fail Unusable {
        reason: "it was made with --drag-target, and its drag would be lost without it",
      }
    }

    if row.test_speed_mps != setup.speed or row.better != setup.better {
      fail Unusable {
        reason: "it was made with --speed {row.test_speed_mps} --better {row.better}",
      }
    }

    if row.from_s >= row.to_s or not all.all_end_before(row.from_s) {
      fail Unusable { reason: "the times in row {index + 1} are out of order" }
    }

    reading = Reading {
      from: row.from_s,
      to: row.to_s,
      count: row.samples,
      force: Average { value: row.force_n, uncertainty: row.uncertainty_n },
      drag,
    }

    all.add(Point {
      position: row.position,
      reading,
      is_baseline: row.baseline,
      status: row.status,
    })
  }

  all
}

// Returns each row, with its drag if the table has those columns.
fn read_rows(bytes: [u8]) -> List<(Row, Average?)> {
  if bytes.is_empty() { return [] }
  text = bytes.utf8() else fail Unusable { reason: "it isn't text" }
  lines = csv.rows(text, ',') catch e { fail Unusable { reason: "{e}" } }
  if lines.first() == some(csv.column_names<Row>()) {
    return read_records<Row>(text).map(row => (row, none))
  }

  if lines.first() != some(csv.column_names<DragRow>()) {
    fail Unusable { reason: "it doesn't have the columns of a results table" }
  }

  read_records<DragRow>(text).map(row => {
    (row.usual.value, some(Average { value: row.drag_n, uncertainty: row.drag_uncertainty_n }))
  })
}

fn read_records<T: csv.Csv + Owned>(text: Str) -> List<T> {
  csv.decode<T>(text, ',', csv.RecordOptions { unescape_formulas: true }) catch e {
    fail Unusable { reason: "{e}" }
  }
}
