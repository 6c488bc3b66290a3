// Why the runs are in order, and why a bracketed comparison's uncertainty, which is rounded at
// three steps, is what `compare` claims.
part of baselines

proof fn stay_in_order(points: [Point], quantity: Quantity) {
  require every later in 0..points.size {
    every earlier in 0..later { points[earlier].reading.to < points[later].reading.from }
  }

  spec runs = points.filter_map(point => Run.of(point.reading, quantity))
  claim every run in runs {
    any point in points { run.to == point.reading.to }
  }

  claim every later in 0..runs.size {
    every earlier in 0..later { runs[earlier].to < runs[later].from }
  }

  if points.size > 0 { stay_in_order(points[..points.size - 1], quantity) }
}

spec fn is_least_cover(total: Int, a: Int, b: Int) -> Bool {
  covers(total, a, b) and not covers(total - 1, a, b)
}

// Whether `total` is what `between` works out from the two baselines' shares.
spec fn Baselines.is_line_uncertainty(
  self,
  total: Int,
  earlier: Run,
  tested: Run,
  later: Run,
) -> Bool {
  span = middle(later) - middle(earlier)
  first = @doubt(earlier) * (middle(later) - middle(tested))
  second = @doubt(later) * (middle(tested) - middle(earlier))
  span > 0 and is_least_cover(total, first.ceil_div(span), second.ceil_div(span))
}

proof fn rounding_is_upward_and_small(
  all: Baselines,
  earlier: Run,
  tested: Run,
  later: Run,
  line: Int,
  total: Int,
) {
  require earlier.to < tested.from, tested.to < later.from
  require all.is_line_uncertainty(line, earlier, tested, later)
  require is_least_cover(total, all.doubt(tested), line)

  claim all.covers_all_three(total, earlier, tested, later)
  claim not all.covers_all_three(total - 4, earlier, tested, later)

  span = middle(later) - middle(earlier)
  own = all.doubt(tested)
  first = all.doubt(earlier) * (middle(later) - middle(tested))
  second = all.doubt(later) * (middle(tested) - middle(earlier))
  a = first.ceil_div(span)
  b = second.ceil_div(span)
  square_grows(first, a * span)
  square_grows(second, b * span)
  mul_monotonic(own * own + a * a + b * b, total * total, span * span)

  if total >= 4 {
    falls_short(total, own, line, a, b)
    square_grows((a - 1) * span, first)
    square_grows((b - 1) * span, second)
    mul_monotonic(
      (total - 4) * (total - 4) + 1,
      own * own + (a - 1) * (a - 1) + (b - 1) * (b - 1),
      span * span,
    )
  }
}

proof fn falls_short(total: Int, own: Int, line: Int, a: Int, b: Int) {
  require total >= 4, a >= 1, b >= 1, is_least_cover(line, a, b), is_least_cover(total, own, line)

  claim (total - 4) * (total - 4) < own * own + (a - 1) * (a - 1) + (b - 1) * (b - 1)

  // Rounding each share up adds at most 1 to `line`, and so does its own rounding.
  widen(line - 3, a - 1, b - 1, 1)
  widen(line - 2, b, a - 1, 1)  // This is the same for the other share.

  // Those 3 add at most 3 to `total`, whose own rounding is the fourth.
  widen(total - 4, own, max(line - 3, 0), 3)
}

// Raising one uncertainty raises the combination by no more.
proof fn widen(total: Int, a: Int, b: Int, extra: Int) {
  require b >= 0, extra >= 0

  claim if covers(total, a, b) { covers(total + extra, a, b + extra) }
}

proof fn square_grows(a: Int, b: Int) {
  require 0 <= a <= b

  claim a * a <= b * b
}
