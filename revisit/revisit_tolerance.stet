// Fits landmarks under a tolerance: limits the misses and the scales, and leaves out the one
// landmark that's wrong.
part of revisit

// Three landmarks always fit exactly, so it takes a fourth for the misses to mean anything.
const fewest_to_check = 4

// Returns a fit that meets the tolerance, and with it the 2% limit on the scales.
fn fit_within(marks: Map<Label, Mark>, sightings: [Sighting], tolerance: Tolerance) -> Fit
    fails Problem | Refusal {
  claim succeeds == can_fit_within(marks, sightings, tolerance)
  claim if succeeds { result == fit_closely(marks, sightings, tolerance) }
  claim if succeeds {
    are_distinct_landmarks(marks, sightings)
      and result.misses == measure_misses(marks, sightings, result.transform)
  }

  // The scales are judged last, and play no part in finding suspects.
  claim if fit_closely(marks, sightings, tolerance) fails reason {
    fails reason
  } else if fails {
    fails Problem.stretched
  }

  fit = fit_closely(marks, sightings, tolerance)
  if not fitting.has_plausible_scales(fit.transform) { fail Problem.stretched }
  fit
}

// Returns a close fit to all of the landmarks, or else to all but the sole suspect.
fn fit_closely(marks: Map<Label, Mark>, sightings: [Sighting], tolerance: Tolerance) -> Fit
    fails Problem | Refusal {
  claim succeeds
    == (has_close_fit(marks, sightings, tolerance)
      or can_leave_one_out(marks, sightings, tolerance))
  claim if succeeds {
    has_close_fit(marks, without(sightings, result.left_out), tolerance)
      and result.transform == fitting.fit(pair_up(marks, without(sightings, result.left_out)))
      and result.misses == measure_misses(marks, sightings, result.transform)
  }

  claim if succeeds { result.left_out == sole_suspect(marks, sightings, tolerance) }
  claim if succeeds {
    result.transform.exact() == fit_of(marks, without(sightings, result.left_out))
      and is_least_squares(result.transform, pairs_of(marks, without(sightings, result.left_out)))
  }

  claim (fails Refusal.mirrored) == (is_mirror_image(marks, sightings) and sightings.size >= 4)

  // A refusal gives the first reason that applies.
  spec names = suspects_of(marks, sightings, tolerance)
  claim if pair_up(marks, sightings) fails problem {
    fails Problem(given) and given == problem
  } else if sightings.size < 4 {
    fails Problem.too_few_to_check(sightings.size)
  } else if has_close_fit(marks, sightings, tolerance) {
    succeeds
  } else if fitting.is_mirrored(pairs_of(marks, sightings)) {
    fails Refusal.mirrored
  } else if names.size > 1 {
    fails Problem.several_suspects(given) and given == names
  } else if names.size == 1 {
    succeeds or fails Problem.out_of_range(_)
  } else if fit_landmarks(marks, sightings) fails reason {
    fails reason
  } else if sightings.size == 4 {
    fails Problem.needs_a_fifth(tolerance)
  } else {
    fails Problem.no_suspect(tolerance)
  }

  pairs = pair_up(marks, sightings)
  if pairs.size < fewest_to_check { fail Problem.too_few_to_check(pairs.size) }

  whole = fit_landmarks(marks, sightings) catch reason {
    // If the grid is upside down, the suspect may be the one landmark that shows it.
    if reason is Refusal.mirrored { fail reason }
    return fit_without_suspect(marks, sightings, tolerance) else fail reason
  }

  proof misses_show_a_close_fit(marks, sightings, whole, tolerance)
  if whole.misses_are_within(tolerance) { return whole }
  if fit_without_suspect(marks, sightings, tolerance) is some(fit) { return fit }
  if pairs.size == fewest_to_check { fail Problem.needs_a_fifth(tolerance) }
  fail Problem.no_suspect(tolerance)
}

// Returns the fit that leaves out the sole suspect, or none if there's no suspect.
fn fit_without_suspect(marks: Map<Label, Mark>, sightings: [Sighting], tolerance: Tolerance) -> Fit?
    fails Problem {
  proved require are_distinct_landmarks(marks, sightings)

  spec names = suspects_of(marks, sightings, tolerance)
  claim if names.size == 0 {
    succeeds and result is none
  } else if names.size > 1 {
    fails :several_suspects(given) and given == names
  } else if gives_every_position(marks, sightings, names[0]) {
    succeeds and result is some(fit) and fit.left_out == names[0]
  } else {
    fails :out_of_range(_)
  }

  claim if succeeds and result is some(fit) {
    has_close_fit(marks, without(sightings, fit.left_out), tolerance)
      and fit.transform == fitting.fit(pair_up(marks, without(sightings, fit.left_out)))
      and fit.misses == measure_misses(marks, sightings, fit.transform)
  }

  claim if succeeds and result is some(fit) {
    fit.transform.exact() == fit_of(marks, without(sightings, fit.left_out))
      and is_least_squares(fit.transform, pairs_of(marks, without(sightings, fit.left_out)))
  }

  suspects = find_suspects(marks, sightings, tolerance)
  if suspects.size > 1 { fail Problem.several_suspects(suspects) }
  suspect = try suspects.first()
  prove has_close_fit(marks, without(sightings, suspect), tolerance)
  transform = accepted_transform(marks, leave_out(sightings, suspect))
  Fit { transform, misses: measure_misses(marks, sightings, transform), left_out: suspect }
}

// Returns the fit to all of these, if they're enough to check it and it misses none by more than
// the tolerance.
fn close_fit(marks: Map<Label, Mark>, sightings: [Sighting], tolerance: Tolerance) -> Fit? {
  claim (result is not none) == has_close_fit(marks, sightings, tolerance)
  claim if result is some(close) { close == fit_landmarks(marks, sightings) }

  if sightings.size < fewest_to_check { return none }
  fit = fit_landmarks(marks, sightings) catch _ { return none }
  proof misses_show_a_close_fit(marks, sightings, fit, tolerance)
  if fit.misses_are_within(tolerance) { fit } else { none }
}

fn Fit.misses_are_within(self, tolerance: Tolerance) -> Bool {
  @misses.all(miss => miss.seen.is_within(tolerance, miss.predicted))
}

// Every landmark is tried, since the largest miss often belongs to a good one.
fn find_suspects(
  marks: Map<Label, Mark>,
  sightings: [Sighting],
  tolerance: Tolerance,
) -> List<Label> {
  proved require are_distinct_landmarks(marks, sightings)
  claim result == suspects_of(marks, sightings, tolerance)

  sightings
    .filter(sighting => others_contradict(marks, sightings, sighting, tolerance))
    .map(sighting => sighting.name)
}

// Whether the other landmarks have a close fit, which misses this one by more than the tolerance.
fn others_contradict(
  marks: Map<Label, Mark>,
  sightings: [Sighting],
  sighting: Sighting,
  tolerance: Tolerance,
) -> Bool {
  proved require marks.has(sighting.name)
  claim result == is_suspect(marks, sightings, sighting, tolerance)

  fit = close_fit(marks, leave_out(sightings, sighting.name), tolerance) else return false
  predicted = fit.transform.apply(marks[sighting.name].position) else return true
  not sighting.position.is_within(tolerance, predicted)
}

fn leave_out(sightings: [Sighting], name: Label?) -> List<Sighting> {
  claim result == without(sightings, name)

  unwanted = name else return sightings
  sightings.filter(sighting => sighting.name != unwanted)
}
