// The algebra of rounding and undoing a map.
part of geometry

proof fn only_one_is_nearest(whole: Int, numerator: Int, denominator: Int) {
  require denominator > 0 and is_nearest(whole, numerator, denominator)
  require -denominator < 2 * (whole * denominator - numerator) < denominator or whole % 2 == 0
  claim whole == rounded(numerator, denominator)

  below = numerator.floor_div(denominator)
  prove below <= whole <= below + 1
  prove whole == rounded(numerator, denominator) by { cases whole == below }
}

proof fn equal_fractions_round_alike(m: Int, d: Int, n: Int, e: Int) {
  require d > 0 and e > 0 and m * e == n * d
  claim rounded(m, d) == rounded(n, e)

  whole = rounded(m, d)
  prove (whole * d - m) * e == (whole * e - n) * d
  only_one_is_nearest(whole, n, e)
}

spec fn Place.is_same(self, other: Place) -> Bool {
  @denominator > 0
    and other.denominator > 0
    and @x * other.denominator == other.x * @denominator
    and @y * other.denominator == other.y * @denominator
}

proof fn same_places_round_alike(a: Place, b: Place) {
  require a.is_same(b)
  claim a.nearest_point() == b.nearest_point()

  equal_fractions_round_alike(a.x, a.denominator, b.x, b.denominator)
  equal_fractions_round_alike(a.y, a.denominator, b.y, b.denominator)
}

internal proof fn same_map_same_place(a: Affine, b: Affine, place: Place) {
  require a.is_same_map(b) and a.denominator > 0 and b.denominator > 0 and place.denominator > 0
  claim a.moves(place).nearest_point() == b.moves(place).nearest_point()
  claim every point: Point {
    if b.moves(place).is_at(point) { a.moves(place).is_at(point) }
  }

  prove a.moves(place).x * b.denominator == b.moves(place).x * a.denominator
  prove a.moves(place).y * b.denominator == b.moves(place).y * a.denominator

  same_places_round_alike(a.moves(place), b.moves(place))
}

internal proof fn image_of_a_place(map: Affine, place: Place, point: Point) {
  require map.denominator > 0 and place.is_at(point)
  claim map.image(point) == map.moves(place).nearest_point()

  exact = Place { x: map.x.at(point), y: map.y.at(point), denominator: map.denominator }
  same_places_round_alike(exact, map.moves(place))
}

internal proof fn same_map_same_image(a: Affine, b: Affine, point: Point) {
  require a.is_same_map(b) and a.denominator > 0 and b.denominator > 0
  claim a.image(point) == b.image(point)

  place = Place { x: point.x.units, y: point.y.units, denominator: 1 }
  same_map_same_place(a, b, place)
  image_of_a_place(a, place, point)
  image_of_a_place(b, place, point)
}

internal proof fn exact_image(map: Affine, from: Point, to: Point) {
  require map.takes_exactly(from, to)
  claim map.image(from) == to

  only_one_is_nearest(to.x.units, map.x.at(from), map.denominator)
  only_one_is_nearest(to.y.units, map.y.at(from), map.denominator)
}

// If `then` took a place to `point`, undoing it and applying `now` gives where `now` takes the
// place.
internal proof fn back_and_forward(then: Affine, now: Affine, place: Place, point: Point) {
  require then.denominator > 0 and then.area() > 0 and now.denominator > 0
  require then.moves(place).is_at(point)
  claim now.after(then.inverse()).image(point) == now.moves(place).nearest_point()

  back = then.inverse()
  prove back.x.at(point) * place.denominator == place.x * back.denominator
  prove back.y.at(point) * place.denominator == place.y * back.denominator

  both = now.after(back)
  prove both.x.at(point) * place.denominator == now.moves(place).x * back.denominator
  prove both.y.at(point) * place.denominator == now.moves(place).y * back.denominator

  exact = Place { x: both.x.at(point), y: both.y.at(point), denominator: both.denominator }
  same_places_round_alike(exact, now.moves(place))
}
