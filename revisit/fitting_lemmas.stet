// The algebra behind the claims in fitting.stet.
part of fitting

// How far a row misses one pair, times the denominator.
spec fn residual(row: Row, denominator: Int, pair: Pair, seen: Column) -> Int {
  row.exact().at(pair.original) - denominator * pair.nanometers(seen)
}

spec fn squared_residuals(row: Row, denominator: Int, pairs: [Pair], seen: Column) -> Int {
  pairs.sum(pair => squared(residual(row, denominator, pair, seen)))
}

// The sum of the residuals.
spec fn bias(row: Row, denominator: Int, pairs: [Pair], seen: Column) -> Int {
  row.per_x.value() * exact_total(pairs, :original_x)
    + row.per_y.value() * exact_total(pairs, :original_y)
    + row.shift.value() * pairs.size
    - denominator * exact_total(pairs, seen)
}

// The sum of each residual times its pair's `along`.
spec fn trend(row: Row, denominator: Int, pairs: [Pair], seen: Column, along: Column) -> Int {
  row.per_x.value() * exact_products(pairs, :original_x, along)
    + row.per_y.value() * exact_products(pairs, along, :original_y)
    + row.shift.value() * exact_total(pairs, along)
    - denominator * exact_products(pairs, along, seen)
}

spec fn meets_normal_equations(row: Row, denominator: Int, pairs: [Pair], seen: Column) -> Bool {
  bias(row, denominator, pairs, seen) == 0
    and trend(row, denominator, pairs, seen, :original_x) == 0
    and trend(row, denominator, pairs, seen, :original_y) == 0
}

// The trend about the center of the pairs, times their number.
spec fn centered_trend(row: Row, d: Int, pairs: [Pair], seen: Column, along: Column) -> Int {
  row.per_x.value() * exact_scatter(pairs, :original_x, along)
    + row.per_y.value() * exact_scatter(pairs, along, :original_y)
    - d * exact_scatter(pairs, along, seen)
}

proof fn centered_equations_suffice(row: Row, d: Int, pairs: [Pair], seen: Column) {
  require bias(row, d, pairs, seen) == 0
  require centered_trend(row, d, pairs, seen, :original_x) == 0
  require centered_trend(row, d, pairs, seen, :original_y) == 0
  claim meets_normal_equations(row, d, pairs, seen)

  centering(row, d, pairs, seen, :original_x)
  centering(row, d, pairs, seen, :original_y)
}

proof fn centering(row: Row, d: Int, pairs: [Pair], seen: Column, along: Column) {
  claim centered_trend(row, d, pairs, seen, along)
    == pairs.size * trend(row, d, pairs, seen, along)
      - exact_total(pairs, along) * bias(row, d, pairs, seen)
}

// The sum of squares lies above its tangent at `row`, whose slopes are the bias and the trends.
proof fn above_tangent(row: Row, d: Int, other: Row, e: Int, pairs: [Pair], seen: Column) {
  claim squared_residuals(other, e, pairs, seen) * squared(d)
    >= squared_residuals(row, d, pairs, seen) * squared(e)
      + 2 * e * slope(row, d, other, e, pairs, seen)

  if pairs.last() is some(last) {
    rest = pairs[..pairs.size - 1]
    mine = residual(row, d, last, seen)
    theirs = residual(other, e, last, seen)
    above_tangent(row, d, other, e, rest, seen)
    slope_step(row, d, other, e, pairs, seen)
    prove squared_residuals(row, d, pairs, seen)
      == squared_residuals(row, d, rest, seen) + squared(mine)
    prove squared_residuals(other, e, pairs, seen)
      == squared_residuals(other, e, rest, seen) + squared(theirs)
    prove squared(d * theirs - e * mine) >= 0
  }
}

// How the sum of squares starts to change on the way from row / d to other / e.
spec fn slope(row: Row, d: Int, other: Row, e: Int, pairs: [Pair], seen: Column) -> Int {
  (d * other.per_x.value() - e * row.per_x.value()) * trend(row, d, pairs, seen, :original_x)
    + (d * other.per_y.value() - e * row.per_y.value()) * trend(row, d, pairs, seen, :original_y)
    + (d * other.shift.value() - e * row.shift.value()) * bias(row, d, pairs, seen)
}

proof fn slope_step(row: Row, d: Int, other: Row, e: Int, pairs: [Pair], seen: Column) {
  require pairs.size > 0

  spec rest = pairs[..pairs.size - 1]
  spec last = pairs[pairs.size - 1]
  spec mine = residual(row, d, last, seen)
  claim slope(row, d, other, e, pairs, seen)
    == slope(row, d, other, e, rest, seen) + mine * (d * residual(other, e, last, seen) - e * mine)

  prove bias(row, d, pairs, seen) == bias(row, d, rest, seen) + mine
  prove trend(row, d, pairs, seen, :original_x)
    == trend(row, d, rest, seen, :original_x) + mine * last.original.x.units
  prove trend(row, d, pairs, seen, :original_y)
    == trend(row, d, rest, seen, :original_y) + mine * last.original.y.units
}

proof fn normal_equations_are_best(best: Transform, other: Transform, pairs: [Pair]) {
  require meets_normal_equations(best.x, best.denominator.value(), pairs, :seen_x)
  require meets_normal_equations(best.y, best.denominator.value(), pairs, :seen_y)
  claim misses_no_more(best, other, pairs)

  d = best.denominator.value()
  e = other.denominator.value()
  above_tangent(best.x, d, other.x, e, pairs, :seen_x)
  above_tangent(best.y, d, other.y, e, pairs, :seen_y)
  prove slope(best.x, d, other.x, e, pairs, :seen_x) == 0
  prove slope(best.y, d, other.y, e, pairs, :seen_y) == 0
  prove squared_misses(best, pairs)
    == squared_residuals(best.x, d, pairs, :seen_x) + squared_residuals(best.y, d, pairs, :seen_y)
  prove squared_misses(other, pairs)
    == squared_residuals(other.x, e, pairs, :seen_x) + squared_residuals(other.y, e, pairs, :seen_y)
}
