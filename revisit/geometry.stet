// Stage positions and affine transforms. A transform holds exact fractions, so the only rounding is
// that of its answer, to the nanometer.
pub module

part geometry_spec, geometry_lemmas

import big { Integer }

// A length in micrometers, to the nanometer.
pub type Microns = Decimal(3)

pub data Point { x: Microns, y: Microns }

// Returns the distance in micrometers.
pub fn Point.distance_to(self, other: Point) -> F64 {
  across = F64(i128(@x.units) - other.x.units)
  along = F64(i128(@y.units) - other.y.units)
  across.hypot(along) / 1000.0
}

// Whether the straight-line distance is at most `limit`. Unlike `distance_to`, it's exact.
pub fn Point.is_within(self, limit: Microns, other: Point) -> Bool {
  claim result == (limit >= 0 and @squared_distance(other) <= limit.units * limit.units)

  across = Integer.from_int(@x.units).sub_int(other.x.units)
  along = Integer.from_int(@y.units).sub_int(other.y.units)
  squared = across.mul(across).add(along.mul(along))
  limit >= 0 and squared.compare(Integer.from_int(limit.units).mul_int(limit.units)) <= 0
}

// The numerator of one coordinate of a transform: per_x * x + per_y * y + shift, in nanometers.
pub data Row { per_x: Integer, per_y: Integer, shift: Integer }

// A linear map plus a shift, as two rows over one denominator.
pub data Transform { x: Row, y: Row, denominator: Integer }

// Returns where a point goes, or none if that's more than Microns can hold or the denominator is 0.
pub fn Transform.apply(self, point: Point) -> Point? {
  claim if @denominator.value() > 0 { result == @exact().image(point) }

  Point { x: try @x.apply(point, @denominator), y: try @y.apply(point, @denominator) }
}

fn Row.apply(self, point: Point, denominator: Integer) -> Microns? {
  claim if denominator.value() > 0 { result == nearest(@exact().at(point), denominator.value()) }

  numerator = @per_x.mul_int(point.x.units).add(@per_y.mul_int(point.y.units)).add(@shift)
  nanometers = try numerator.div_rounded(denominator, :half_even)
  prove if denominator.value() > 0 {
    nanometers.value() == rounded(numerator.value(), denominator.value())
  } by {
    only_one_is_nearest(nanometers.value(), numerator.value(), denominator.value())
  }

  Microns.units(try nanometers.to_int())
}

// Returns the transform that undoes this one. If there is none, the result's denominator is 0.
pub fn Transform.inverse(self) -> Transform {
  claim result.exact() == @exact().inverse()
  claim result.denominator.value() == @exact().area()
  claim result.exact().after(@exact()).is_identity()
    and @exact().after(result.exact()).is_identity()

  Transform {
    x: Row {
      per_x: @y.per_y.mul(@denominator),
      per_y: @x.per_y.mul(@denominator).neg(),
      shift: determinant(@x.per_y, @x.shift, @y.per_y, @y.shift),
    },
    y: Row {
      per_x: @y.per_x.mul(@denominator).neg(),
      per_y: @x.per_x.mul(@denominator),
      shift: determinant(@x.shift, @x.per_x, @y.shift, @y.per_x),
    },
    denominator: determinant(@x.per_x, @x.per_y, @y.per_x, @y.per_y),
  }
}

// Returns the transform that applies `first` and then this one, with no rounding between them.
pub fn Transform.after(self, first: Transform) -> Transform {
  claim result.exact() == @exact().after(first.exact())

  Transform {
    x: @x.after(first),
    y: @y.after(first),
    denominator: @denominator.mul(first.denominator),
  }
}

fn Row.after(self, first: Transform) -> Row {
  claim result.exact() == @exact().after(first.exact())

  Row {
    per_x: @per_x.mul(first.x.per_x).add(@per_y.mul(first.y.per_x)),
    per_y: @per_x.mul(first.x.per_y).add(@per_y.mul(first.y.per_y)),
    shift: @per_x.mul(first.x.shift)
      .add(@per_y.mul(first.y.shift))
      .add(@shift.mul(first.denominator)),
  }
}

// What a transform does to shapes. The rotation is from the x axis toward the y axis. The scales
// are the least and the most by which any length is multiplied, so both are 1 for a rigid move.
pub data Motion { degrees: F64, least_scale: F64, most_scale: F64 }

// Describes the transform for a person, or returns none if its numbers don't fit in floats.
pub fn Transform.motion(self) -> Motion? {
  a = try @x.per_x.divide_to_float(@denominator)
  b = try @x.per_y.divide_to_float(@denominator)
  c = try @y.per_x.divide_to_float(@denominator)
  d = try @y.per_y.divide_to_float(@denominator)

  // Any 2 by 2 matrix is a scaled rotation plus a scaled reflection.
  rotating = (a + d).hypot(c - b) / 2.0
  reflecting = (a - d).hypot(c + b) / 2.0
  Motion {
    degrees: (c - b).atan2(a + d).to_degrees(),
    least_scale: (rotating - reflecting).abs(),
    most_scale: rotating + reflecting,
  }
}

// The determinant of the matrix whose rows are (a, b) and (c, d).
internal fn determinant(a: Integer, b: Integer, c: Integer, d: Integer) -> Integer {
  claim result.value() == a.value() * d.value() - b.value() * c.value()

  a.mul(d).sub(b.mul(c))
}
