// The terms in which claims describe a registry. None of this runs.
part of revisit

spec fn is_sound(marks: Map<Label, Mark>, reloads: [List<Sighting>]) -> Bool {
  (every sightings in reloads { can_fit(marks, sightings) })
    and every _, mark in marks { has_a_load(mark, reloads.size) }
}

// Whether the mark could have been noted by now. A landmark is always from the first load.
spec fn has_a_load(mark: Mark, reload_count: Int) -> Bool {
  1 <= mark.load <= reload_count + 1 and (mark.kind == :spot or mark.load == 1)
}

// Whether these sightings should be accepted as a new fit.
pub spec fn Registry.accepts(self, sightings: [Sighting], any_miss: Bool) -> Bool {
  if @tolerance is some(tolerance) and not any_miss {
    can_fit_within(@marks, sightings, tolerance)
  } else {
    can_fit(@marks, sightings)
  }
}

// Whether all of these, or all but the sole suspect, have a close fit that keeps the grid's
// lengths.
spec fn can_fit_within(
  marks: Map<Label, Mark>,
  sightings: [Sighting],
  tolerance: Tolerance,
) -> Bool {
  kept = without(sightings, sole_suspect(marks, sightings, tolerance))
  (has_close_fit(marks, sightings, tolerance) or can_leave_one_out(marks, sightings, tolerance))
    and keeps_lengths(fit_of(marks, kept))
}

// All that a tolerance asks of a new fit: that it's close, and changes no length by more than 2%.
pub spec fn meets_tolerance(
  marks: Map<Label, Mark>,
  sightings: [Sighting],
  tolerance: Tolerance,
) -> Bool {
  has_close_fit(marks, sightings, tolerance) and keeps_lengths(fit_of(marks, sightings))
}

// Whether there are four or more, and they have a fit that misses none by more than the tolerance.
pub spec fn has_close_fit(
  marks: Map<Label, Mark>,
  sightings: [Sighting],
  tolerance: Tolerance,
) -> Bool {
  sightings.size >= 4 and can_fit(marks, sightings) and every pair in pairs_of(marks, sightings) {
    comes_within(fit_of(marks, sightings), pair, tolerance)
  }
}

// Whether the whole set isn't a mirror image, there's just one suspect, and the fit to the others
// gives every landmark a position.
spec fn can_leave_one_out(
  marks: Map<Label, Mark>,
  sightings: [Sighting],
  tolerance: Tolerance,
) -> Bool {
  suspects = suspects_of(marks, sightings, tolerance)
  are_distinct_landmarks(marks, sightings)
    and not fitting.is_mirrored(pairs_of(marks, sightings))
    and suspects.size == 1
    and gives_every_position(marks, sightings, suspects[0])
}

// Whether the fit to the others gives a position to every landmark, even the one that's left out.
spec fn gives_every_position(
  marks: Map<Label, Mark>,
  sightings: [Sighting],
  left_out: Label,
) -> Bool {
  every pair in pairs_of(marks, sightings) {
    fit_of(marks, without(sightings, left_out)).image(pair.original) is not none
  }
}

// The landmark to leave out, if the whole set has no close fit and just one suspect.
pub spec fn sole_suspect(
  marks: Map<Label, Mark>,
  sightings: [Sighting],
  tolerance: Tolerance,
) -> Label? {
  suspects = suspects_of(marks, sightings, tolerance)
  if suspects.size == 1 and not has_close_fit(marks, sightings, tolerance) {
    suspects[0]
  } else {
    none
  }
}

// The names of the suspects, in the order given.
pub spec fn suspects_of(
  marks: Map<Label, Mark>,
  sightings: [Sighting],
  tolerance: Tolerance,
) -> [Label] {
  sightings
    .filter(sighting => is_suspect(marks, sightings, sighting, tolerance))
    .map(sighting => sighting.name)
}

// Whether the others have a close fit, which misses this one by more than the tolerance.
spec fn is_suspect(
  marks: Map<Label, Mark>,
  sightings: [Sighting],
  sighting: Sighting,
  tolerance: Tolerance,
) -> Bool {
  others = without(sightings, sighting.name)
  has_close_fit(marks, others, tolerance)
    and marks.get(sighting.name) is some(mark)
    and not comes_within(
      fit_of(marks, others),
      Pair { original: mark.position, seen: sighting.position },
      tolerance,
    )
}

// The sightings of every landmark but this one, if there is one.
pub spec fn without(sightings: [Sighting], name: Label?) -> [Sighting] {
  if name is some(unwanted) {
    sightings.filter(sighting => sighting.name != unwanted)
  } else {
    sightings
  }
}

spec fn comes_within(map: Affine, pair: Pair, tolerance: Tolerance) -> Bool {
  map.image(pair.original) is some(predicted)
    and pair.seen.squared_distance(predicted) <= tolerance.units * tolerance.units
}

// Whether these sightings have a fit, whatever it misses by. The last condition only rules out one
// that would put a landmark millions of kilometers away.
pub spec fn can_fit(marks: Map<Label, Mark>, sightings: [Sighting]) -> Bool {
  pairs = pairs_of(marks, sightings)
  are_distinct_landmarks(marks, sightings)
    and are_good(pairs)
    and every pair in pairs { best_fit(pairs).image(pair.original) is not none }
}

// Whether the first reason to refuse these sightings is that they imply a mirror image.
pub spec fn is_mirror_image(marks: Map<Label, Mark>, sightings: [Sighting]) -> Bool {
  are_distinct_landmarks(marks, sightings) and fitting.is_mirrored(pairs_of(marks, sightings))
}

spec fn are_distinct_landmarks(marks: Map<Label, Mark>, sightings: [Sighting]) -> Bool {
  every at, sighting in sightings {
    is_landmark(marks, sighting.name)
      and every earlier in 0..at { sightings[earlier].name != sighting.name }
  }
}

spec fn is_landmark(marks: Map<Label, Mark>, name: Str) -> Bool {
  marks.get(name) is some(mark) and mark.kind == :landmark
}

// Each sighting, beside its landmark's original position. An unknown name gets a dummy one.
pub spec fn pairs_of(marks: Map<Label, Mark>, sightings: [Sighting]) -> [Pair] {
  sightings.map(sighting => Pair {
    original: marks.get(sighting.name)?.position else sighting.position,
    seen: sighting.position,
  })
}

// Whether each load that had a spot still has its sightings, or ones that agree with them. Those of
// load 2 are the first reload's.
pub spec fn keeps_spots_anchored(was: Registry, now: Registry) -> Bool {
  every at, sightings in was.reloads {
    if has_a_spot(was.marks, at + 2) {
      at < now.reloads.size
        and (now.reloads[at] == sightings or agree_on_two(sightings, now.reloads[at]))
    }
  }
}

// Whether each load's sightings are either those that it had, or meet the tolerance that held.
pub spec fn new_fits_meet_tolerance(was: Registry, now: Registry) -> Bool {
  tolerance = was.tolerance else return true
  every at, sightings in now.reloads {
    was.reloads.get(at) == sightings or meets_tolerance(now.marks, sightings, tolerance)
  }
}

// Whether a refit gets past the check for a move, which only a load with a spot has.
pub spec fn Registry.shows_no_move(self, sightings: [Sighting]) -> Bool {
  not has_a_spot(@marks, @reloads.size + 1)
    or (@reloads.last() is some(current) and agree_on_two(current, sightings))
}

spec fn has_a_spot(marks: Map<Label, Mark>, load: Int) -> Bool {
  any _, mark in marks { mark.kind == :spot and mark.load == load }
}

// Whether two different landmarks are each seen within 5 micrometers of where they were.
spec fn agree_on_two(was: [Sighting], now: [Sighting]) -> Bool {
  any one in now {
    any other in now {
      one.name != other.name and agrees(was, one) and agrees(was, other)
    }
  }
}

spec fn agrees(was: [Sighting], sighting: Sighting) -> Bool {
  any earlier in was {
    earlier.name == sighting.name
      and earlier.position.squared_distance(sighting.position) <= 5000 * 5000
  }
}

// The least-squares map from the first load to the one with these sightings.
pub spec fn fit_of(marks: Map<Label, Mark>, sightings: [Sighting]) -> Affine {
  best_fit(pairs_of(marks, sightings))
}

// Where a mark should be found: back to the first load by the fit of the load in which it was
// noted, and then forward by the latest fit, rounding only the answer. It's none for an unknown
// name or too large a position.
pub spec fn Registry.prediction(self, name: Str) -> Point? {
  mark = try @marks.get(name)
  if mark.load == @reloads.size + 1 { return mark.position }
  latest = fit_of(@marks, @reloads[@reloads.size - 1])
  if mark.load == 1 { return latest.image(mark.position) }
  latest.after(fit_of(@marks, @reloads[mark.load - 2]).inverse()).image(mark.position)
}

// Whether the fit has a miss for each sighting, which compares it with where the transform puts
// that landmark's original position.
pub spec fn Registry.reports_every_miss(self, sightings: [Sighting], fit: Fit) -> Bool {
  fit.misses.size == sightings.size and every at, miss in fit.misses {
    miss.name == sightings[at].name
      and miss.seen == sightings[at].position
      and @marks.get(miss.name) is some(mark)
      and fit.transform.exact().takes(mark.position, miss.predicted)
  }
}
