// The terms in which claims describe a transform. None of this runs.
part of geometry

// In square nanometers.
pub spec fn Point.squared_distance(self, other: Point) -> Int {
  across = @x.units - other.x.units
  along = @y.units - other.y.units
  across * across + along * along
}

// A Row and a Transform as plain numbers of any size.
pub spec data AffineRow { per_x: Int, per_y: Int, shift: Int }
pub spec data Affine { x: AffineRow, y: AffineRow, denominator: Int }

pub spec fn Row.exact(self) -> AffineRow {
  AffineRow { per_x: @per_x.value(), per_y: @per_y.value(), shift: @shift.value() }
}

pub spec fn Transform.exact(self) -> Affine {
  Affine { x: @x.exact(), y: @y.exact(), denominator: @denominator.value() }
}

pub spec fn AffineRow.at(self, point: Point) -> Int {
  @per_x * point.x.units + @per_y * point.y.units + @shift
}

// The determinant of the linear map, times the denominator squared. A mirror's is negative.
pub spec fn Affine.area(self) -> Int { @x.per_x * @y.per_y - @x.per_y * @y.per_x }

// Whether the map takes `from` to `to`, to the nearest nanometer.
pub spec fn Affine.takes(self, from: Point, to: Point) -> Bool {
  is_nearest(to.x.units, @x.at(from), @denominator)
    and is_nearest(to.y.units, @y.at(from), @denominator)
}

// The same, with no rounding.
pub spec fn Affine.takes_exactly(self, from: Point, to: Point) -> Bool {
  @denominator > 0
    and @x.at(from) == @denominator * to.x.units
    and @y.at(from) == @denominator * to.y.units
}

// Where the map takes a point, or none if that's more than a Point can hold.
pub spec fn Affine.image(self, point: Point) -> Point? {
  claim if result is some(moved) { @takes(point, moved) }

  x = try nearest(@x.at(point), @denominator)
  y = try nearest(@y.at(point), @denominator)
  Point { x, y }
}

// Where something really is, as fractions of a nanometer. A turn seldom leaves a position whole.
pub spec data Place { x: Int, y: Int, denominator: Int }

pub spec fn Place.is_at(self, point: Point) -> Bool {
  @denominator > 0 and @x == @denominator * point.x.units and @y == @denominator * point.y.units
}

// The nearest point, or none if that's more than a Point can hold.
pub spec fn Place.nearest_point(self) -> Point? {
  x = try nearest(@x, @denominator)
  y = try nearest(@y, @denominator)
  Point { x, y }
}

// Where the map takes a place, with no rounding.
pub spec fn Affine.moves(self, place: Place) -> Place {
  Place {
    x: @x.per_x * place.x + @x.per_y * place.y + @x.shift * place.denominator,
    y: @y.per_x * place.x + @y.per_y * place.y + @y.shift * place.denominator,
    denominator: @denominator * place.denominator,
  }
}

// Whether `whole` is within a half of numerator / denominator.
spec fn is_nearest(whole: Int, numerator: Int, denominator: Int) -> Bool {
  -denominator <= 2 * (whole * denominator - numerator) <= denominator
}

// The length nearest to numerator / denominator nanometers, if Microns can hold it.
spec fn nearest(numerator: Int, denominator: Int) -> Microns? {
  if denominator <= 0 { return none }
  whole = rounded(numerator, denominator)
  if Int.min_value() <= whole <= Int.max_value() { Microns.units(whole) } else { none }
}

// A tie goes to the even number.
spec fn rounded(numerator: Int, denominator: Int) -> Int {
  require denominator > 0
  claim is_nearest(result, numerator, denominator)
  claim -denominator < 2 * (result * denominator - numerator) < denominator or result % 2 == 0

  below = numerator.floor_div(denominator)
  excess = 2 * (numerator - below * denominator) - denominator
  if excess < 0 or (excess == 0 and below % 2 == 0) { below } else { below + 1 }
}

// Whether two maps are the same fractions.
pub spec fn Affine.is_same_map(self, other: Affine) -> Bool {
  @x.times(other.denominator) == other.x.times(@denominator)
    and @y.times(other.denominator) == other.y.times(@denominator)
}

pub spec fn AffineRow.times(self, factor: Int) -> AffineRow {
  AffineRow { per_x: @per_x * factor, per_y: @per_y * factor, shift: @shift * factor }
}

// The map that applies `first` and then this one, with no rounding.
pub spec fn Affine.after(self, first: Affine) -> Affine {
  Affine { x: @x.after(first), y: @y.after(first), denominator: @denominator * first.denominator }
}

spec fn AffineRow.after(self, first: Affine) -> AffineRow {
  AffineRow {
    per_x: @per_x * first.x.per_x + @per_y * first.y.per_x,
    per_y: @per_x * first.x.per_y + @per_y * first.y.per_y,
    shift: @per_x * first.x.shift + @per_y * first.y.shift + @shift * first.denominator,
  }
}

// Whether the map leaves every point where it is, given that its denominator isn't 0.
pub spec fn Affine.is_identity(self) -> Bool {
  @x == AffineRow { per_x: @denominator, per_y: 0, shift: 0 }
    and @y == AffineRow { per_x: 0, per_y: @denominator, shift: 0 }
}

// The map that undoes this one, as `Transform.inverse` is proved to.
pub spec fn Affine.inverse(self) -> Affine {
  Affine {
    x: AffineRow {
      per_x: @y.per_y * @denominator,
      per_y: -@x.per_y * @denominator,
      shift: @x.per_y * @y.shift - @x.shift * @y.per_y,
    },
    y: AffineRow {
      per_x: -@y.per_x * @denominator,
      per_y: @x.per_x * @denominator,
      shift: @x.shift * @y.per_x - @x.per_x * @y.shift,
    },
    denominator: @area(),
  }
}
