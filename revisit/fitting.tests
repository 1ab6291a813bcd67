import ./geometry { Microns }

fn point(x: Microns, y: Microns) -> Point { Point { x, y } }

fn moved(originals: [Point], move: fn(Point) -> Point) -> List<Pair> {
  originals.map(original => Pair { original, seen: move(original) })
}

fn paired(originals: [Point], seen: [Point]) -> List<Pair> {
  List.filled_by(originals.size, at => Pair { original: originals[at], seen: seen[at] })
}

fn rectangle(length: Microns, width: Microns) -> List<Point> {
  [point(0, 0), point(length, 0), point(length, width), point(0, width)]
}

test "three landmarks fix a turn and a shift" {
  transform = fit(moved(rectangle(100, 100)[..3], at => point(5 - at.y, at.x - 7)))
  expect transform.apply(point(30, 40)) == point(-35, 23)
}

test "a half turn isn't a mirror image" {
  transform = fit(moved(rectangle(100, 100), at => point(-at.x, -at.y)))
  expect transform.apply(point(30, 40)) == point(-30, -40)
}

test "an error at one corner of a square is shared by all four" {
  var pairs = moved(rectangle(100, 100), at => at)
  pairs[2].seen.x += 4
  transform = fit(pairs)
  expect pairs.filter_map(pair => transform.apply(pair.original))
    == [point(-1, 0), point(101, 0), point(103, 100), point(1, 100)]
}

test "nothing is lost far from the origin" {
  far: Microns = 9_000_000_000_000_000
  originals = rectangle(0.002, 0.002).map(at => point(at.x + far, at.y - far))
  transform = fit(moved(originals, at => point(-at.y, at.x)))
  expect transform.apply(point(far + 0.001, 7)) == point(-7, far + 0.001)
}

test "fewer than three landmarks are refused" {
  count = each(0..3)
  expect fit(moved(rectangle(9, 9)[..count], at => at)) fails :too_few(_)
}

test "landmarks on a line or at one place are refused" {
  line = each(
    [point(0, 0), point(1, 2), point(2, 4), point(-7, -14)],
    [point(3, 0), point(3, 2), point(3, 4), point(3, 9)],
    [point(5, 5), point(5, 5), point(5, 5), point(5, 5)],
  )

  expect fit(paired(line, rectangle(9, 9))) fails :originals_in_line
  expect fit(paired(rectangle(9, 9), line)) fails :sightings_in_line
}

test "twenty to one is too straight, at any angle, and a nanometer wider isn't" {
  (cosine, sine) = each((1, 0), (0, 1), (1, 1), (3, -4))
  width: Microns = each(4.999, 5, 5.001)
  corners =
    rectangle(100, width).map(at => point(at.x * cosine - at.y * sine, at.x * sine + at.y * cosine))
  if width <= 5 {
    expect fit(paired(corners, corners)) fails :originals_in_line
  } else {
    expect fit(paired(corners, corners)).apply(point(1, 2)) == point(1, 2)
  }
}

test "a mirror image is refused" {
  expect fit(moved(rectangle(100, 80), at => point(-at.x, at.y))) fails :mirrored
  expect fit(moved(rectangle(100, 80), at => point(at.y + 3, at.x))) fails :mirrored
}

test "swapped corners flatten the fit, whichever way the noise falls" {
  var seen = rectangle(100, 100)
  seen.swap(0, 1)
  seen[2].x += Microns(each(-1, 0, 1))
  expect fit(paired(rectangle(100, 100), seen)) fails :flattened
}

type Factor = Int where -3 <= it <= 3

test "any modest affine move is recovered, unless it flattens or mirrors" (
  matrix: [Factor; 4],
  shift: [i32; 2],
  spot: [i32; 2],
) {
  [a, b, c, d] = matrix
  places = rectangle(100, 100) + [point(Microns.units(spot[0]), Microns.units(spot[1]))]
  pairs = moved(
    places,
    at => point(
      at.x * a + at.y * b + Microns.units(shift[0]),
      at.x * c + at.y * d + Microns.units(shift[1]),
    ),
  )

  // The axes of the ellipse that a circle becomes, worked out in floats.
  rotating = F64(a + d).hypot(F64(c - b))
  reflecting = F64(a - d).hypot(F64(c + b))
  if rotating + reflecting >= 20.0 * (rotating - reflecting).abs() {
    expect fit(pairs[..4]) fails :sightings_in_line
  } else if a * d < b * c {
    expect fit(pairs[..4]) fails :mirrored
  } else {
    expect fit(pairs[..4]).apply(pairs[4].original) == pairs[4].seen
  }
}
