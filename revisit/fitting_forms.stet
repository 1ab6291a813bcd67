// Quadratic forms, which the proofs about moves, scales and widths share. None of this runs.
part of fitting

pub spec data Direction { x: Int, y: Int }

spec fn Direction.across(self) -> Direction { Direction { x: -@y, y: @x } }

// A symmetric 2 by 2 matrix, which gives a number for each direction. For the scatter of some
// points that's their variance along it, and for a map's margin it's the room that's left to
// stretch it.
spec data QuadraticForm { xx: Int, xy: Int, yy: Int }

spec fn QuadraticForm.along(self, to: Direction) -> Int {
  to.x * to.x * @xx + 2 * to.x * to.y * @xy + to.y * to.y * @yy
}

// The sum and the product of its least and greatest values along a direction of length 1.
spec fn QuadraticForm.sum(self) -> Int { @xx + @yy }
spec fn QuadraticForm.product(self) -> Int { @xx * @yy - squared(@xy) }

spec fn QuadraticForm.negated(self) -> QuadraticForm {
  QuadraticForm { xx: -@xx, xy: -@xy, yy: -@yy }
}

spec fn QuadraticForm.has_no_negative_part(self) -> Bool {
  @xx >= 0 and @yy >= 0 and @product() >= 0
}

// A direction in which it's negative, if there is one.
spec fn QuadraticForm.negative_direction(self) -> Direction {
  if @xx < 0 {
    Direction { x: 1, y: 0 }
  } else if @yy < 0 {
    Direction { x: 0, y: 1 }
  } else if @xx > 0 {
    Direction { x: @xy, y: -@xx }
  } else {
    Direction { x: @yy + 1, y: -@xy }
  }
}

spec fn scatter_of(pairs: [Pair], x: Column, y: Column) -> QuadraticForm {
  QuadraticForm {
    xx: exact_scatter(pairs, x, x),
    xy: exact_scatter(pairs, x, y),
    yy: exact_scatter(pairs, y, y),
  }
}

proof fn negative_somewhere(form: QuadraticForm) {
  require not form.has_no_negative_part()
  claim form.along(form.negative_direction()) < 0

  if form.xx > 0 and form.yy >= 0 {
    prove form.along(form.negative_direction()) == form.xx * form.product()
  } else if form.xx == 0 and form.yy >= 0 {
    prove form.along(form.negative_direction()) == (form.yy + 2) * form.product()
  }
}

proof fn negative_nowhere(form: QuadraticForm, to: Direction) {
  require form.has_no_negative_part()
  claim form.along(to) >= 0

  if form.xx > 0 {
    prove form.xx * form.along(to)
      == squared(form.xx * to.x + form.xy * to.y) + form.product() * squared(to.y)
    prove squared(form.xx * to.x + form.xy * to.y) >= 0
    prove form.product() * squared(to.y) >= 0
  } else {
    prove form.xy == 0
  }
}

// `now` is `was` with its axes turned to (a, b) and (-b, a), and then divided by `scale`.
proof fn turning_keeps_the_ratio(
  was: QuadraticForm,
  now: QuadraticForm,
  a: Int,
  b: Int,
  scale: Int,
) {
  require scale > 0 and a * a + b * b > 0
  require scale * now.xx == a * a * was.xx + 2 * a * b * was.xy + b * b * was.yy
  require scale * now.xy == a * b * (was.yy - was.xx) + (a * a - b * b) * was.xy
  require scale * now.yy == b * b * was.xx - 2 * a * b * was.xy + a * a * was.yy
  claim is_twenty_to_one(now.sum(), now.product()) == is_twenty_to_one(was.sum(), was.product())

  length = a * a + b * b
  prove scale * now.sum() == length * was.sum()
  prove squared(scale) * now.product() == squared(length) * was.product()
  scaling_keeps_the_ratio(now.sum(), now.product(), scale)
  scaling_keeps_the_ratio(was.sum(), was.product(), length)
}

proof fn scaling_keeps_the_ratio(sum: Int, product: Int, scale: Int) {
  require scale > 0
  claim is_twenty_to_one(scale * sum, squared(scale) * product) == is_twenty_to_one(sum, product)
}
