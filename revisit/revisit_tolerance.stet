// Fits landmarks under a tolerance.
part of revisit

// Three landmarks always fit exactly, so it takes a fourth for the misses to mean anything.
const fewest_to_check = 4

fn fit_within(marks: Map<Label, Mark>, sightings: [Sighting], tolerance: Tolerance) -> Fit
    fails Problem | Refusal {
  pairs = pair_up(marks, sightings)
  if pairs.size < fewest_to_check { fail Problem.too_few_to_check(pairs.size) }
  fit = fit_landmarks(marks, sightings)
  if not fit.misses.all(miss => miss.seen.is_within(tolerance, miss.predicted)) {
    fail Problem.misses_over(tolerance)
  }

  fit
}
