// The results table as CSV. It's both what the team reads and what a restart carries on from.
import csv
import ./baselines { Baselines, Verdict }
import ./results { Point, Results, Status }
import ./settling { Reading }
import ./setup { Better, Setup }
import ./units { Force, Newtons, Time, Uncertainty }

// The comparison's columns, from `reference_n` to `correction`, are worked out again at each save.
data Row {
  point: Size,
  position: Text,
  baseline: Bool,
  status: Status,
  force_n: Force,
  uncertainty_n: Uncertainty,
  reference_n: Newtons?,
  drift_n: Newtons?,
  gain_n: Newtons?,
  gain_uncertainty_n: Newtons?,
  verdict: Verdict?,
  correction: Text?,
  from_s: Time,
  to_s: Time,
  samples: Size,
  test_speed_mps: F64,
  better: Better,
}

Row is csv.Csv { is_saved = true }

pub data Unusable { reason: Text }

pub fn encode(all: Results, setup: Setup) -> Text {
  claim before row_for(number, point, baselines, used) {
    point == all.points[number - 1]
      and baselines == Baselines.of(all, setup.repeat)
      and used.better == setup.better
  }

  claim row_for.calls.size == all.points.size

  runs = Baselines.of(all, setup.repeat)
  var writer = csv.Writer.for_people(',', line_ending: :lf)
  writer.write_header<Row>()
  for index, point in all.points {
    writer.write_record(row_for(index + 1, point, runs, setup)) catch e {
      panic("a row can always be written, but {e}")
    }
  }

  writer.take_text()
}

fn row_for(number: Size, point: Point, runs: Baselines, setup: Setup) -> Row {
  // A row has the point's own measurement and status.
  claim result.force_n == point.reading.force and result.uncertainty_n == point.reading.uncertainty
  claim result.from_s == point.reading.from and result.to_s == point.reading.to
  claim result.samples == point.reading.count and result.position == point.position
  claim result.status == point.status and result.baseline == point.is_baseline

  // Its comparison is the one that `compare` makes, and a baseline has none.
  claim if not point.is_baseline and runs.compare(point.reading, setup.better) is some(comparison) {
    result.reference_n == some(Newtons(comparison.reference))
      and result.drift_n == comparison.drift
      and result.gain_n == comparison.gain
      and result.gain_uncertainty_n == comparison.uncertainty
      and result.verdict == comparison.verdict
      and result.correction
        == some(if comparison.is_provisional { "provisional" } else { "bracketed" })
  } else {
    result.gain_n is none and result.verdict is none and result.correction is none
  }

  reading = point.reading
  found = if point.is_baseline { none } else { runs.compare(reading, setup.better) }
  Row {
    point: number,
    position: point.position,
    baseline: point.is_baseline,
    status: point.status,
    force_n: reading.force,
    uncertainty_n: reading.uncertainty,
    reference_n: found.map(comparison => Newtons(comparison.reference)),
    drift_n: if point.is_baseline { runs.drift_to(reading.force) } else { found?.drift },
    gain_n: found?.gain,
    gain_uncertainty_n: found?.uncertainty,
    verdict: found?.verdict,
    correction: found.map(comparison => Text(comparison.correction_name())),
    from_s: reading.from,
    to_s: reading.to,
    samples: reading.count,
    test_speed_mps: setup.speed,
    better: setup.better,
  }
}

// Fails for anything that the next save would lose or misstate.
pub fn decode(bytes: [u8], setup: Setup) -> Results {
  var all = Results.new()
  for index, row in read_rows(bytes) {
    if row.test_speed_mps != setup.speed or row.better != setup.better {
      fail Unusable {
        reason: "it was made with --speed {row.test_speed_mps} --better {row.better}",
      }
    }

    if row.from_s >= row.to_s or not all.all_end_before(row.from_s) {
      fail Unusable { reason: "the times in row {index + 1} are out of order" }
    }

    reading = Reading {
      from: row.from_s,
      to: row.to_s,
      count: row.samples,
      force: row.force_n,
      uncertainty: row.uncertainty_n,
    }

    all.add(Point {
      position: row.position,
      reading,
      is_baseline: row.baseline,
      status: row.status,
    })
  }

  all
}

fn read_rows(bytes: [u8]) -> List<Row> {
  if bytes.is_empty() { return [] }
  text = bytes.utf8() else fail Unusable { reason: "it isn't text" }
  lines = csv.rows(text, ',') catch e { fail Unusable { reason: "{e}" } }
  if lines.first() != some(csv.column_names<Row>()) {
    fail Unusable { reason: "it doesn't have the columns of a results table" }
  }

  csv.decode<Row>(text, ',', csv.RecordOptions { unescape_formulas: true }) catch e {
    fail Unusable { reason: "{e}" }
  }
}
