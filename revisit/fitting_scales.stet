// How much a fit stretches or shrinks the grid.
part of fitting

// Whether the map makes no length, in any direction, more than 2% longer or shorter.
pub spec fn keeps_lengths(map: Affine) -> Bool {
  opaque

  every along: Direction {
    squared(98) * old_length(map, along)
      <= squared(100) * new_length(map, along)
      <= squared(102) * old_length(map, along)
  }
}

// The squared length of a step before and after the map, times the square of its denominator.
spec fn old_length(map: Affine, step: Direction) -> Int {
  squared(map.denominator) * (squared(step.x) + squared(step.y))
}

spec fn new_length(map: Affine, step: Direction) -> Int {
  squared(map.x.per_x * step.x + map.x.per_y * step.y)
    + squared(map.y.per_x * step.x + map.y.per_y * step.y)
}
