// The algebra of rounding and undoing a map.
part of geometry

proof fn only_one_is_nearest(whole: Int, numerator: Int, denominator: Int) {
  require denominator > 0 and is_nearest(whole, numerator, denominator)
  require -denominator < 2 * (whole * denominator - numerator) < denominator or whole % 2 == 0
  claim whole == rounded(numerator, denominator)

  below = numerator.floor_div(denominator)
  prove below <= whole <= below + 1
  prove whole == rounded(numerator, denominator) by { cases whole == below }
}

internal proof fn same_map_same_image(a: Affine, b: Affine, point: Point) {
  require a.is_same_map(b) and a.denominator > 0 and b.denominator > 0
  claim a.image(point) == b.image(point)

  prove a.x.at(point) * b.denominator == b.x.at(point) * a.denominator
  prove a.y.at(point) * b.denominator == b.y.at(point) * a.denominator

  equal_fractions_round_alike(a.x.at(point), a.denominator, b.x.at(point), b.denominator)
  equal_fractions_round_alike(a.y.at(point), a.denominator, b.y.at(point), b.denominator)
}

proof fn equal_fractions_round_alike(m: Int, d: Int, n: Int, e: Int) {
  require d > 0 and e > 0 and m * e == n * d
  claim rounded(m, d) == rounded(n, e)

  whole = rounded(m, d)
  prove (whole * d - m) * e == (whole * e - n) * d
  only_one_is_nearest(whole, n, e)
}

// If `move` takes a point somewhere exactly, the inverse of the same map takes it back.
internal proof fn inverse_takes_it_back(map: Affine, move: Affine, from: Point, to: Point) {
  require map.is_same_map(move) and map.denominator > 0 and map.area() > 0
  require move.takes_exactly(from, to)
  claim map.inverse().image(to) == from

  prove map.x.at(from) * move.denominator == move.x.at(from) * map.denominator
  prove map.y.at(from) * move.denominator == move.y.at(from) * map.denominator
  prove map.takes_exactly(from, to)

  back = map.inverse()
  prove back.takes_exactly(to, from)
  only_one_is_nearest(from.x.units, back.x.at(to), back.denominator)
  only_one_is_nearest(from.y.units, back.y.at(to), back.denominator)
}
