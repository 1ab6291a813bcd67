// That the formula for too straight means what the README says: 20 to 1, in standard deviations
// along a line and across it. That's 400 to 1 in variances.
part of fitting

// The variance in a direction, times the squares of its length and of the number of pairs.
spec fn variance(pairs: [Pair], x: Column, y: Column, along: Direction) -> Int {
  pairs.size * pairs.sum(pair => squared(projection(pair, x, y, along)))
    - squared(pairs.sum(pair => projection(pair, x, y, along)))
}

spec fn projection(pair: Pair, x: Column, y: Column, along: Direction) -> Int {
  along.x * pair.nanometers(x) + along.y * pair.nanometers(y)
}

// Whether the variance along a direction is at least `ratio` times that across it.
spec fn is_long(pairs: [Pair], x: Column, y: Column, along: Direction, ratio: Int) -> Bool {
  (along.x != 0 or along.y != 0)
    and variance(pairs, x, y, along) >= ratio * variance(pairs, x, y, along.across())
}

// Landmarks that are 20 to 1 or more along any line are refused, whether at first or now.
pub proof fn near_a_line_is_refused(pairs: [Pair], along: Direction) {
  require is_long(pairs, :original_x, :original_y, along, 400)
    or is_long(pairs, :seen_x, :seen_y, along, 400)
  claim not (fit(pairs) succeeds)

  if is_long(pairs, :original_x, :original_y, along, 400) {
    long_is_straight(pairs, :original_x, :original_y, along)
  } else {
    long_is_straight(pairs, :seen_x, :seen_y, along)
  }
}

// Landmarks on any line a x + b y = c are refused, whether they were on it at first or are now.
pub proof fn a_line_is_refused(pairs: [Pair], a: Int, b: Int, c: Int) {
  require a != 0 or b != 0
  require (every pair in pairs { a * pair.original.x.units + b * pair.original.y.units == c })
    or (every pair in pairs { a * pair.seen.x.units + b * pair.seen.y.units == c })

  claim not (fit(pairs) succeeds)

  // They don't vary at all across the line, which is the extreme case of being near it.
  along = Direction { x: b, y: -a }
  if every pair in pairs { a * pair.original.x.units + b * pair.original.y.units == c } {
    a_line_is_long(pairs, :original_x, :original_y, along, c)
  } else {
    a_line_is_long(pairs, :seen_x, :seen_y, along, c)
  }

  near_a_line_is_refused(pairs, along)
}

// Landmarks are only said to be in line if they're at least 19.97 to 1 along some line. It isn't
// quite 20, since the best line's slope may be irrational, and a Direction's can't be.
pub proof fn only_near_a_line_is_in_line(pairs: [Pair]) {
  claim if fit(pairs) fails :originals_in_line {
    any along: Direction { is_long(pairs, :original_x, :original_y, along, 399) }
  }

  claim if fit(pairs) fails :sightings_in_line {
    any along: Direction { is_long(pairs, :seen_x, :seen_y, along, 399) }
  }

  if is_straight(pairs, :original_x, :original_y) {
    straight_is_long(pairs, :original_x, :original_y)
  }

  if is_straight(pairs, :seen_x, :seen_y) { straight_is_long(pairs, :seen_x, :seen_y) }
}

proof fn a_line_is_long(pairs: [Pair], x: Column, y: Column, along: Direction, c: Int) {
  require along.x != 0 or along.y != 0
  require every pair in pairs { projection(pair, x, y, along.across()) == c }
  claim is_long(pairs, x, y, along, 400)

  prove pairs.sum(pair => projection(pair, x, y, along.across())) == pairs.size * c
  prove pairs.sum(pair => squared(projection(pair, x, y, along.across())))
    == pairs.size * squared(c)

  variance_from_scatter(pairs, x, y, along)
}

proof fn long_is_straight(pairs: [Pair], x: Column, y: Column, along: Direction) {
  require is_long(pairs, x, y, along, 400)
  claim is_straight(pairs, x, y)

  variance_from_scatter(pairs, x, y, along)
  variance_from_scatter(pairs, x, y, along.across())
  long_scatter_is_straight(scatter_of(pairs, x, y), along)
}

proof fn long_scatter_is_straight(shape: QuadraticForm, to: Direction) {
  require to.x != 0 or to.y != 0
  require shape.along(to) >= 400 * shape.along(to.across()) >= 0
  claim is_twenty_to_one(shape.sum(), shape.product())

  length = shape.along(to)
  width = shape.along(to.across())
  skew = to.x * to.y * (shape.yy - shape.xx) + (to.x * to.x - to.y * to.y) * shape.xy
  turned = QuadraticForm { xx: length, xy: skew, yy: width }
  prove to.x * to.x + to.y * to.y > 0
  turning_keeps_the_ratio(shape, turned, to.x, to.y, 1)
  long_axes_are_straight(turned)
}

proof fn long_axes_are_straight(shape: QuadraticForm) {
  require shape.xx >= 400 * shape.yy >= 0
  claim is_twenty_to_one(shape.sum(), shape.product())

  prove (shape.xx - 400 * shape.yy) * (400 * shape.xx - shape.yy) >= 0
  prove squared(shape.xy) >= 0
}

proof fn straight_is_long(pairs: [Pair], x: Column, y: Column) {
  require is_straight(pairs, x, y)
  claim any along: Direction { is_long(pairs, x, y, along, 399) }

  // The scatter matrix's longer column points nearly along the best line.
  shape = scatter_of(pairs, x, y)
  along = if shape.xx == 0 and shape.yy == 0 {
    Direction { x: 1, y: 0 }
  } else if shape.xx >= shape.yy {
    Direction { x: shape.xx, y: shape.xy }
  } else {
    Direction { x: shape.xy, y: shape.yy }
  }

  variance_from_scatter(pairs, x, y, Direction { x: 1, y: 0 })
  variance_from_scatter(pairs, x, y, Direction { x: 0, y: 1 })
  variance_from_scatter(pairs, x, y, along)
  variance_from_scatter(pairs, x, y, along.across())
  if shape.xx >= shape.yy {
    longer_column_is_long(shape)
  } else {
    longer_column_is_long(QuadraticForm { xx: shape.yy, xy: shape.xy, yy: shape.xx })
  }

  prove is_long(pairs, x, y, along, 399)
}

proof fn longer_column_is_long(shape: QuadraticForm) {
  require shape.xx >= shape.yy >= 0 and is_twenty_to_one(shape.sum(), shape.product())

  spec column = Direction { x: shape.xx, y: shape.xy }
  claim shape.along(column) >= 399 * shape.along(column.across())

  sum = shape.sum()
  product = shape.product()
  prove shape.along(column.across()) == shape.xx * product
  prove shape.along(column) == shape.xx * squared(sum) - product * sum - shape.xx * product
  if product >= 0 {
    prove squared(sum) >= 402 * product
    prove shape.xx * squared(sum) >= 402 * shape.xx * product
    prove product * sum <= 2 * shape.xx * product
  } else {
    prove shape.xx * squared(sum) >= 0 and product * sum <= 0 and shape.xx * product <= 0
  }
}

proof fn variance_from_scatter(pairs: [Pair], x: Column, y: Column, along: Direction) {
  claim variance(pairs, x, y, along) == scatter_of(pairs, x, y).along(along)
  claim variance(pairs, x, y, along) >= 0

  projected_sums(pairs, x, y, along)
  n = pairs.size
  total = pairs.sum(pair => projection(pair, x, y, along))
  squares_about(pairs, x, y, along, n, total)
  prove n * variance(pairs, x, y, along) >= 0
}

proof fn projected_sums(pairs: [Pair], x: Column, y: Column, along: Direction) {
  claim pairs.sum(pair => projection(pair, x, y, along))
    == along.x * exact_total(pairs, x) + along.y * exact_total(pairs, y)
  claim pairs.sum(pair => squared(projection(pair, x, y, along)))
    == along.x * along.x * exact_products(pairs, x, x)
      + 2 * along.x * along.y * exact_products(pairs, x, y)
      + along.y * along.y * exact_products(pairs, y, y)

  if pairs.size > 0 { projected_sums(pairs[..pairs.size - 1], x, y, along) }
}

// The sum of (scale * projection - center)^2, multiplied out, isn't negative.
proof fn squares_about(
  pairs: [Pair],
  x: Column,
  y: Column,
  along: Direction,
  scale: Int,
  center: Int,
) {
  claim squared(scale) * pairs.sum(pair => squared(projection(pair, x, y, along)))
      - 2 * scale * center * pairs.sum(pair => projection(pair, x, y, along))
      + squared(center) * pairs.size
    >= 0

  if pairs.last() is some(last) {
    squares_about(pairs[..pairs.size - 1], x, y, along, scale, center)
    prove squared(scale * projection(last, x, y, along) - center) >= 0
  }
}
