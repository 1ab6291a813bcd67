// Steps in the proofs of the registry's methods.
part of revisit

proof fn every_miss_is_measured(registry: Registry, sightings: [Sighting], fit: Fit) {
  require are_distinct_landmarks(registry.marks, sightings)
  require fit.transform.denominator.value() > 0
  require measure_misses(registry.marks, sightings, fit.transform) returns misses
    and misses == fit.misses
  claim registry.reports_every_miss(sightings, fit)
}

proof fn more_marks_change_no_fit(
  was: Map<Label, Mark>,
  now: Map<Label, Mark>,
  sightings: [Sighting],
) {
  require can_fit(was, sightings) and every name, mark in was { now.get(name) == mark }
  claim pairs_of(now, sightings) == pairs_of(was, sightings)
  claim can_fit(now, sightings)

  prove every sighting in sightings { now.get(sighting.name) == was.get(sighting.name) }
  prove pairs_of(now, sightings) == pairs_of(was, sightings)
}

proof fn misses_show_a_close_fit(
  marks: Map<Label, Mark>,
  sightings: [Sighting],
  fit: Fit,
  tolerance: Tolerance,
) {
  require sightings.size >= 4 and fit_landmarks(marks, sightings) returns whole and whole == fit
  claim fit.misses_are_within(tolerance) == has_close_fit(marks, sightings, tolerance)

  pairs = pairs_of(marks, sightings)
  prove every at, miss in fit.misses {
    miss.seen.is_within(tolerance, miss.predicted)
      == comes_within(fit_of(marks, sightings), pairs[at], tolerance)
  }
}
