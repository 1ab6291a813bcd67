// Fits a least-squares affine transform to landmarks, or says why not. The arithmetic is exact, so
// neither the fit nor a refusal depends on rounding, or on how far the grid is from the origin.
pub module

part fitting_forms, fitting_lemmas, fitting_moves, fitting_scales, fitting_widths

import big { Integer }
import ./geometry { Affine, AffineRow, Point, Row, Transform, determinant }

// Where one landmark was at first, and where it's seen now.
pub data Pair { original: Point, seen: Point }

pub type Refusal = too_few(Int) | originals_in_line | sightings_in_line | flattened | mirrored

pub Refusal is Shown {
  fn text(self) -> Text {
    match self {
      :too_few(count) => "too few landmarks: a fit needs 3, and this has {count}"
      :originals_in_line => "the landmarks' original positions lie on or near one line"
      :sightings_in_line => "the landmarks' new positions lie on or near one line"
      :flattened => "the fit would flatten the grid on or near one line: are two landmarks swapped?"
      :mirrored => "the landmarks imply a mirror image: did the grid go in upside down?"
    }
  }
}

// A shape is too straight if it's at least this many times as long as it's wide.
const too_straight = 20

// Returns the affine transform that takes the originals nearest to where they're seen.
pub fn fit(pairs: [Pair]) -> Transform fails Refusal {
  claim if succeeds {
    result.denominator.value() > 0 and is_least_squares(result, pairs)
  }

  // Good landmarks are accepted, and any others are refused with the first reason that applies.
  claim succeeds == are_good(pairs)
  claim if pairs.size < 3 {
    fails :too_few(pairs.size)
  } else if is_straight(pairs, :original_x, :original_y) {
    fails :originals_in_line
  } else if is_straight(pairs, :seen_x, :seen_y) {
    fails :sightings_in_line
  } else if is_flat(best_fit(pairs)) {
    fails :flattened
  } else if best_fit(pairs).area() < 0 {
    fails :mirrored
  }

  // An accepted transform never mirrors the grid, and can always be undone.
  claim if succeeds {
    result.exact() == best_fit(pairs) and result.exact().area() > 0
  }

  if pairs.size < 3 { fail :too_few(pairs.size) }
  if is_in_line(pairs, :original_x, :original_y) { fail :originals_in_line }
  if is_in_line(pairs, :seen_x, :seen_y) { fail :sightings_in_line }

  transform = solve(pairs)

  // This comes first, since noise decides whether a nearly flat fit is mirrored.
  if flattens(transform) { fail :flattened }

  // A transform with no area counts as flat.
  prove transform.exact().area() != 0
  if signed_area(transform).negative { fail :mirrored }
  transform
}

// Whether `fit` refuses these landmarks as a mirror image. This is only for the library's callers,
// since the registry reads that from the refusal of the fit that it has already tried.
pub fn implies_a_mirror(pairs: [Pair]) -> Bool {
  claim result == is_mirrored(pairs)

  _ = fit(pairs) catch refusal { return refusal is :mirrored }
  false
}

// Whether there's no reason to refuse these landmarks.
pub spec fn are_good(pairs: [Pair]) -> Bool {
  claim if result { best_fit(pairs).denominator > 0 }

  pairs.size >= 3
    and not is_straight(pairs, :original_x, :original_y)
    and not is_straight(pairs, :seen_x, :seen_y)
    and not is_flat(best_fit(pairs))
    and best_fit(pairs).area() > 0
}

// Whether the first reason to refuse these landmarks is that they imply a mirror image.
pub spec fn is_mirrored(pairs: [Pair]) -> Bool {
  pairs.size >= 3
    and not is_straight(pairs, :original_x, :original_y)
    and not is_straight(pairs, :seen_x, :seen_y)
    and not is_flat(best_fit(pairs))
    and best_fit(pairs).area() < 0
}

spec fn is_straight(pairs: [Pair], x: Column, y: Column) -> Bool {
  is_twenty_to_one(exact_scatter(pairs, x, x) + exact_scatter(pairs, y, y), spread(pairs, x, y))
}

spec fn is_flat(map: Affine) -> Bool {
  lengths =
    squared(map.x.per_x) + squared(map.x.per_y) + squared(map.y.per_x) + squared(map.y.per_y)
  is_twenty_to_one(lengths, squared(map.area()))
}

// Whether one of two squares with this sum and product is at least 400 times the other.
spec fn is_twenty_to_one(sum: Int, product: Int) -> Bool {
  401 * 401 * product <= 400 * squared(sum)
}

// The least-squares transform, by Cramer's rule. `solve` is proved to give it, and to miss least.
pub spec fn best_fit(pairs: [Pair]) -> Affine {
  Affine {
    x: best_row(pairs, :seen_x),
    y: best_row(pairs, :seen_y),
    denominator: spread(pairs, :original_x, :original_y) * pairs.size,
  }
}

spec fn best_row(pairs: [Pair], seen: Column) -> AffineRow {
  xx = exact_scatter(pairs, :original_x, :original_x)
  xy = exact_scatter(pairs, :original_x, :original_y)
  yy = exact_scatter(pairs, :original_y, :original_y)
  with_x = exact_scatter(pairs, :original_x, seen)
  with_y = exact_scatter(pairs, :original_y, seen)
  per_x = with_x * yy - xy * with_y
  per_y = xx * with_y - with_x * xy
  shift = spread(pairs, :original_x, :original_y) * exact_total(pairs, seen)
    - per_x * exact_total(pairs, :original_x)
    - per_y * exact_total(pairs, :original_y)
  AffineRow { per_x: per_x * pairs.size, per_y: per_y * pairs.size, shift }
}

// Whether no other transform has a smaller sum of squared misses.
pub spec fn is_least_squares(transform: Transform, pairs: [Pair]) -> Bool {
  every other: Transform { misses_no_more(transform, other, pairs) }
}

spec fn misses_no_more(one: Transform, other: Transform, pairs: [Pair]) -> Bool {
  squared_misses(one, pairs) * squared(other.denominator.value())
    <= squared_misses(other, pairs) * squared(one.denominator.value())
}

// The sum of the squared misses, times the square of the transform's denominator.
spec fn squared_misses(transform: Transform, pairs: [Pair]) -> Int {
  denominator = transform.denominator.value()
  pairs.sum(
    pair => squared(transform.x.exact().at(pair.original) - denominator * pair.seen.x.units)
  )
    + pairs.sum(
      pair => squared(transform.y.exact().at(pair.original) - denominator * pair.seen.y.units)
    )
}

spec fn squared(n: Int) -> Int { n * n }

// The four numbers in a pair.
type Column = original_x | original_y | seen_x | seen_y

fn Pair.nanometers(self, column: Column) -> Int {
  match column {
    :original_x => @original.x.units
    :original_y => @original.y.units
    :seen_x => @seen.x.units
    :seen_y => @seen.y.units
  }
}

spec fn exact_total(pairs: [Pair], column: Column) -> Int {
  pairs.sum(pair => pair.nanometers(column))
}

spec fn exact_products(pairs: [Pair], a: Column, b: Column) -> Int {
  pairs.sum(pair => pair.nanometers(a) * pair.nanometers(b))
}

spec fn exact_scatter(pairs: [Pair], a: Column, b: Column) -> Int {
  pairs.size * exact_products(pairs, a, b) - exact_total(pairs, a) * exact_total(pairs, b)
}

// The determinant of the scatter matrix.
spec fn spread(pairs: [Pair], x: Column, y: Column) -> Int {
  exact_scatter(pairs, x, x) * exact_scatter(pairs, y, y) - squared(exact_scatter(pairs, x, y))
}

fn total(pairs: [Pair], column: Column) -> Integer {
  claim result.value() == exact_total(pairs, column)

  var sum = Integer.from_int(0)
  for pair in pairs { sum = sum.add_int(pair.nanometers(column)) }
  sum
}

// The covariance of two columns, times the square of the number of pairs, which makes it whole.
fn scatter(pairs: [Pair], a: Column, b: Column) -> Integer {
  claim result.value() == exact_scatter(pairs, a, b)

  var products = Integer.from_int(0)
  for pair in pairs {
    products = products.add(Integer.from_int(pair.nanometers(a)).mul_int(pair.nanometers(b)))
  }

  products.mul_int(pairs.size).sub(total(pairs, a).mul(total(pairs, b)))
}

// Solves the normal equations by Cramer's rule.
fn solve(pairs: [Pair]) -> Transform {
  claim result.exact() == best_fit(pairs)
  claim is_least_squares(result, pairs)

  xx = scatter(pairs, :original_x, :original_x)
  xy = scatter(pairs, :original_x, :original_y)
  yy = scatter(pairs, :original_y, :original_y)
  transform = Transform {
    x: solve_row(pairs, :seen_x, xx, xy, yy),
    y: solve_row(pairs, :seen_y, xx, xy, yy),
    denominator: determinant(xx, xy, xy, yy).mul_int(pairs.size),
  }

  prove every other: Transform { misses_no_more(transform, other, pairs) } by {
    normal_equations_are_best(transform, other, pairs)
  }

  transform
}

fn solve_row(pairs: [Pair], seen: Column, xx: Integer, xy: Integer, yy: Integer) -> Row {
  proved require xx.value() == exact_scatter(pairs, :original_x, :original_x)
  proved require xy.value() == exact_scatter(pairs, :original_x, :original_y)
  proved require yy.value() == exact_scatter(pairs, :original_y, :original_y)
  claim result.exact() == best_row(pairs, seen)
  claim meets_normal_equations(
    result,
    spread(pairs, :original_x, :original_y) * pairs.size,
    pairs,
    seen,
  )

  with_x = scatter(pairs, :original_x, seen)
  with_y = scatter(pairs, :original_y, seen)
  per_x = determinant(with_x, xy, with_y, yy)
  per_y = determinant(xx, with_x, xy, with_y)

  // The shift takes the center of the originals to the center of the sightings.
  shift = determinant(xx, xy, xy, yy)
    .mul(total(pairs, seen))
    .sub(per_x.mul(total(pairs, :original_x)))
    .sub(per_y.mul(total(pairs, :original_y)))
  row = Row { per_x: per_x.mul_int(pairs.size), per_y: per_y.mul_int(pairs.size), shift }
  proof centered_equations_suffice(
    row,
    spread(pairs, :original_x, :original_y) * pairs.size,
    pairs,
    seen,
  )
  row
}

// Compares the points' standard deviations along and across the line that fits them best.
fn is_in_line(pairs: [Pair], x: Column, y: Column) -> Bool {
  claim result == is_straight(pairs, x, y)

  xx = scatter(pairs, x, x)
  xy = scatter(pairs, x, y)
  yy = scatter(pairs, y, y)
  is_too_straight(xx.add(yy), determinant(xx, xy, xy, yy))
}

// Whether the transform turns a circle into an ellipse that's too straight.
fn flattens(transform: Transform) -> Bool {
  claim result == is_flat(transform.exact())

  area = signed_area(transform)
  is_too_straight(squared_length(transform.x).add(squared_length(transform.y)), area.mul(area))
}

// Takes the sum and the product of a shape's length squared and width squared. For a ratio r of
// length to width, product / sum^2 is r^2 / (r^2 + 1)^2, which falls as r grows. So no root is
// needed.
fn is_too_straight(sum: Integer, product: Integer) -> Bool {
  claim result == is_twenty_to_one(sum.value(), product.value())

  limit = too_straight * too_straight
  product.mul_int((limit + 1) * (limit + 1)).compare(sum.mul(sum).mul_int(limit)) <= 0
}

fn signed_area(transform: Transform) -> Integer {
  determinant(transform.x.per_x, transform.x.per_y, transform.y.per_x, transform.y.per_y)
}

fn squared_length(row: Row) -> Integer { row.per_x.mul(row.per_x).add(row.per_y.mul(row.per_y)) }
