fn row(per_x: Int, per_y: Int, shift: Int) -> Row {
  Row {
    per_x: Integer.from_int(per_x),
    per_y: Integer.from_int(per_y),
    shift: Integer.from_int(shift),
  }
}

fn transform(x: Row, y: Row, denominator: Int) -> Transform {
  Transform { x, y, denominator: Integer.from_int(denominator) }
}

test "a quarter turn and a shift" {
  turn = transform(row(0, -1, 5000), row(1, 0, -250), 1)
  expect turn.apply(Point { x: 10, y: 20 }) == Point { x: -15, y: 9.75 }
  expect turn.motion() == Motion { degrees: 90.0, least_scale: 1.0, most_scale: 1.0 }
}

test "a stretch has two scales" {
  stretch = transform(row(1, 0, 0), row(0, 6, 0), 2)
  expect stretch.motion() == Motion { degrees: 0.0, least_scale: 0.5, most_scale: 3.0 }
}

test "an answer is rounded to the nearest nanometer" {
  third = transform(row(1, 0, 0), row(0, 1, 0), 3)
  expect third.apply(Point { x: 1, y: -2 }) == Point { x: 0.333, y: -0.667 }
}

test "a tie is rounded to the even nanometer" {
  half = transform(row(1, 0, 0), row(0, 1, 0), 2)
  expect half.apply(Point { x: 0.001, y: 0.003 }) == Point { x: 0, y: 0.002 }
  expect half.apply(Point { x: -0.001, y: -0.003 }) == Point { x: 0, y: -0.002 }
}

test "an answer that's too large is none" {
  double = transform(row(2, 0, 0), row(0, 2, 0), 1)
  expect double.apply(Point { x: 0, y: Microns.units(Int.max_value()) }) is none
}

test "the inverse undoes a transform, unless it flattens" (x: [i8; 3], y: [i8; 3], at: [i32; 2]) {
  forward = transform(row(x[0], x[1], x[2]), row(y[0], y[1], y[2]), -1)
  point = Point { x: Microns.units(at[0]), y: Microns.units(at[1]) }
  back = forward.inverse().apply(forward.apply(point) else panic("the numbers are small"))
  if Int(x[0]) * y[1] == Int(x[1]) * y[0] { expect back is none } else { expect back == point }
}

test "the inverse of a transform with fractions" {
  turn = transform(row(3, -4, 5000), row(4, 3, 10_000), 5)
  expect turn.inverse().apply(Point { x: -9, y: 22 }) == Point { x: 10, y: 20 }
}

test "one transform after another applies them in that order, and rounds once" {
  third = transform(row(1, 0, 0), row(0, 1, 3000), 3)
  turn = transform(row(0, -6, 10_000), row(6, 0, 0), 2)
  expect turn.after(third).apply(Point { x: 1, y: 2 }) == Point { x: 0, y: 1 }
}

expect Point { x: 1, y: 1 }.distance_to(Point { x: -2, y: 5 }) == 5.0

test "a point is within a distance up to the last nanometer" {
  center = Point { x: 10, y: -10 }
  (x_sign, y_sign) = (each(-1, 1), each(-1, 1))
  (across, along, is_within): (Microns, Microns, Bool) = each(
    (0, 0, true),
    (5, 0, true),
    (3, 4, true),
    (0, 5.001, false),
    (5, 0.001, false),
    (4, 4, false),
  )

  other = Point { x: center.x + across * x_sign, y: center.y + along * y_sign }
  expect center.is_within(5, other) == is_within
}

test "a distance across the whole range doesn't overflow" {
  low = Point { x: Microns.units(Int.min_value()), y: 0 }
  high = Point { x: Microns.units(Int.max_value()), y: 0 }
  expect low.distance_to(high) == 18_446_744_073_709_551.615
  expect not low.is_within(high.x, high)
}
