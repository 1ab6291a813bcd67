// What `fit` does when the grid has really moved by some affine map, and the landmarks are measured
// exactly. These laws start from the move, so they'd notice a mistake in the rules for refusing.
part of fitting

pub spec fn moved_by(move: Affine, pairs: [Pair]) -> Bool {
  move.denominator > 0 and every pair in pairs { move.takes_exactly(pair.original, pair.seen) }
}

// A grid that went in upside down is never accepted.
pub proof fn a_mirror_image_is_refused(pairs: [Pair], move: Affine) {
  require moved_by(move, pairs) and move.area() < 0
  claim not (fit(pairs) succeeds)

  the_fit_is_the_move(pairs, move)
  same_shape(best_fit(pairs), move)
}

// A grid that was only turned and shifted is always accepted, at any angle and any uniform scale,
// if it has enough landmarks and they weren't in line to begin with.
pub proof fn a_turn_is_accepted(pairs: [Pair], move: Affine) {
  require moved_by(move, pairs) and is_turn(move)
  require pairs.size >= 3 and not is_straight(pairs, :original_x, :original_y)
  claim fit(pairs) succeeds

  best = best_fit(pairs)
  the_fit_is_the_move(pairs, move)
  a_turn_keeps_the_width(pairs, move)
  prove best.denominator > 0
  same_shape(best, move)
  prove best.area() > 0
  prove best.y.per_y == best.x.per_x and best.y.per_x == -best.x.per_y
  a_turn_is_not_flat(best)
  prove are_good(pairs)
}

spec fn is_turn(move: Affine) -> Bool {
  move.y.per_y == move.x.per_x and move.y.per_x == -move.x.per_y and move.area() > 0
}

pub proof fn the_fit_is_the_move(pairs: [Pair], move: Affine) {
  require moved_by(move, pairs)
  claim best_fit(pairs).is_same_map(move)

  row_is_recovered(pairs, move.x, move.denominator, :seen_x)
  row_is_recovered(pairs, move.y, move.denominator, :seen_y)
}

spec fn follows(pairs: [Pair], row: AffineRow, d: Int, seen: Column) -> Bool {
  every pair in pairs { d * pair.nanometers(seen) == row.at(pair.original) }
}

proof fn row_is_recovered(pairs: [Pair], row: AffineRow, d: Int, seen: Column) {
  require follows(pairs, row, d, seen)
  claim best_row(pairs, seen).times(d) == row.times(best_fit(pairs).denominator)

  moved_sums(pairs, row, d, seen, :original_x)
  moved_scatter(pairs, row, d, seen, :original_x)
  moved_scatter(pairs, row, d, seen, :original_y)
  scatter_is_symmetric(pairs, :original_x, :original_y)

  xx = exact_scatter(pairs, :original_x, :original_x)
  xy = exact_scatter(pairs, :original_x, :original_y)
  yy = exact_scatter(pairs, :original_y, :original_y)
  with_x = exact_scatter(pairs, :original_x, seen)
  with_y = exact_scatter(pairs, :original_y, seen)
  prove d * (with_x * yy - xy * with_y) == row.per_x * (xx * yy - xy * xy)
  prove d * (xx * with_y - with_x * xy) == row.per_y * (xx * yy - xy * xy)
}

proof fn moved_sums(pairs: [Pair], row: AffineRow, d: Int, seen: Column, along: Column) {
  require follows(pairs, row, d, seen)
  claim d * exact_total(pairs, seen)
    == row.per_x * exact_total(pairs, :original_x)
      + row.per_y * exact_total(pairs, :original_y)
      + row.shift * pairs.size
  claim d * exact_products(pairs, along, seen)
    == row.per_x * exact_products(pairs, along, :original_x)
      + row.per_y * exact_products(pairs, along, :original_y)
      + row.shift * exact_total(pairs, along)

  if pairs.last() is some(last) {
    moved_sums(pairs[..pairs.size - 1], row, d, seen, along)
    prove d * last.nanometers(seen) == row.at(last.original)
  }
}

proof fn moved_scatter(pairs: [Pair], row: AffineRow, d: Int, seen: Column, along: Column) {
  require follows(pairs, row, d, seen)
  claim d * exact_scatter(pairs, along, seen)
    == row.per_x * exact_scatter(pairs, along, :original_x)
      + row.per_y * exact_scatter(pairs, along, :original_y)

  moved_sums(pairs, row, d, seen, along)
}

proof fn scatter_is_symmetric(pairs: [Pair], a: Column, b: Column) {
  claim exact_scatter(pairs, a, b) == exact_scatter(pairs, b, a)
}

proof fn same_shape(a: Affine, b: Affine) {
  require a.is_same_map(b) and b.denominator > 0
  claim if b.area() < 0 { a.area() <= 0 }
  claim if b.area() > 0 and a.denominator > 0 { a.area() > 0 }

  prove a.area() * squared(b.denominator) == b.area() * squared(a.denominator)
}

proof fn a_turn_is_not_flat(move: Affine) {
  require is_turn(move)
  claim not is_flat(move)

  prove squared(move.area()) > 0
}

proof fn a_turn_keeps_the_width(pairs: [Pair], move: Affine) {
  require moved_by(move, pairs) and is_turn(move)
  claim is_straight(pairs, :seen_x, :seen_y) == is_straight(pairs, :original_x, :original_y)

  d = move.denominator
  twice_moved_scatter(pairs, move.x, move.x, d, :seen_x, :seen_x)
  twice_moved_scatter(pairs, move.x, move.y, d, :seen_x, :seen_y)
  twice_moved_scatter(pairs, move.y, move.y, d, :seen_y, :seen_y)
  was = scatter_of(pairs, :original_x, :original_y)
  now = scatter_of(pairs, :seen_x, :seen_y)
  turning_keeps_the_ratio(was, now, move.x.per_x, move.x.per_y, d * d)
}

proof fn twice_moved_scatter(
  pairs: [Pair],
  p: AffineRow,
  q: AffineRow,
  d: Int,
  u: Column,
  v: Column,
) {
  require follows(pairs, p, d, u) and follows(pairs, q, d, v)
  claim d * d * exact_scatter(pairs, u, v)
    == p.per_x * q.per_x * exact_scatter(pairs, :original_x, :original_x)
      + (p.per_x * q.per_y + p.per_y * q.per_x) * exact_scatter(pairs, :original_x, :original_y)
      + p.per_y * q.per_y * exact_scatter(pairs, :original_y, :original_y)

  moved_scatter(pairs, q, d, v, u)
  moved_scatter(pairs, p, d, u, :original_x)
  moved_scatter(pairs, p, d, u, :original_y)
  scatter_is_symmetric(pairs, u, :original_x)
  scatter_is_symmetric(pairs, u, :original_y)
  scatter_is_symmetric(pairs, :original_x, :original_y)
}
