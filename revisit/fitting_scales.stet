// How much a fit stretches or shrinks the grid.
part of fitting

// The range of a plausible scale.
const least_scale_percent = 98
const most_scale_percent = 102

// Whether both of the transform's scales are in that range. Unlike `Transform.motion`, it's exact.
pub fn has_plausible_scales(transform: Transform) -> Bool {
  claim result == keeps_lengths(transform.exact())

  // A step (u, v) becomes one whose squared length is (xx u^2 + 2 xy u v + yy v^2) / unit, in
  // percent squared.
  x = transform.x
  y = transform.y
  xx = x.per_x.mul(x.per_x).add(y.per_x.mul(y.per_x)).mul_int(100 * 100)
  xy = x.per_x.mul(x.per_y).add(y.per_x.mul(y.per_y)).mul_int(100 * 100)
  yy = x.per_y.mul(x.per_y).add(y.per_y.mul(y.per_y)).mul_int(100 * 100)
  unit = transform.denominator.mul(transform.denominator)

  least = unit.mul_int(least_scale_percent * least_scale_percent)
  most = unit.mul_int(most_scale_percent * most_scale_percent)
  proof lengths_from_margins(transform.exact())
  is_never_negative(xx.sub(least), xy, yy.sub(least))
    and is_never_negative(most.sub(xx), xy.neg(), most.sub(yy))
}

// Whether xx u^2 + 2 xy u v + yy v^2 is at least 0 for every u and v.
fn is_never_negative(xx: Integer, xy: Integer, yy: Integer) -> Bool {
  claim result
    == QuadraticForm { xx: xx.value(), xy: xy.value(), yy: yy.value() }.has_no_negative_part()

  xx.sign() >= 0 and yy.sign() >= 0 and determinant(xx, xy, xy, yy).sign() >= 0
}

// Whether the map makes no length, in any direction, more than 2% longer or shorter.
pub spec fn keeps_lengths(map: Affine) -> Bool {
  opaque

  every along: Direction {
    squared(98) * old_length(map, along)
      <= squared(100) * new_length(map, along)
      <= squared(102) * old_length(map, along)
  }
}

// The squared length of a step before and after the map, times the square of its denominator.
spec fn old_length(map: Affine, step: Direction) -> Int {
  squared(map.denominator) * (squared(step.x) + squared(step.y))
}

spec fn new_length(map: Affine, step: Direction) -> Int {
  squared(map.x.per_x * step.x + map.x.per_y * step.y)
    + squared(map.y.per_x * step.x + map.y.per_y * step.y)
}

// How far a step's new squared length is above `percent` of its old one.
spec fn margin(map: Affine, percent: Int) -> QuadraticForm {
  limit = squared(percent) * squared(map.denominator)
  QuadraticForm {
    xx: 10_000 * (squared(map.x.per_x) + squared(map.y.per_x)) - limit,
    xy: 10_000 * (map.x.per_x * map.x.per_y + map.y.per_x * map.y.per_y),
    yy: 10_000 * (squared(map.x.per_y) + squared(map.y.per_y)) - limit,
  }
}

proof fn lengths_from_margins(map: Affine) {
  spec low = margin(map, 98)
  spec high = margin(map, 102).negated()
  claim keeps_lengths(map) == (low.has_no_negative_part() and high.has_no_negative_part())

  if not low.has_no_negative_part() {
    negative_somewhere(low)
    margins_along(map, low.negative_direction())
  } else if not high.has_no_negative_part() {
    negative_somewhere(high)
    margins_along(map, high.negative_direction())
  } else {
    prove every along: Direction {
      squared(98) * old_length(map, along)
        <= squared(100) * new_length(map, along)
        <= squared(102) * old_length(map, along)
    } by {
      negative_nowhere(low, along)
      negative_nowhere(high, along)
      margins_along(map, along)
    }
  }
}

proof fn margins_along(map: Affine, step: Direction) {
  claim margin(map, 98).along(step)
    == squared(100) * new_length(map, step) - squared(98) * old_length(map, step)
  claim margin(map, 102).negated().along(step)
    == squared(102) * old_length(map, step) - squared(100) * new_length(map, step)
}
