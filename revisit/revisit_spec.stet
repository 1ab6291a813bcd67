// The terms in which claims describe a registry. None of this runs.
part of revisit

// Whether these sightings should be accepted. The last condition only rules out a fit that would
// put a landmark millions of kilometers away.
pub spec fn can_fit(marks: Map<Label, Mark>, sightings: [Sighting]) -> Bool {
  pairs = pairs_of(marks, sightings)
  are_distinct_landmarks(marks, sightings)
    and are_good(pairs)
    and every pair in pairs { best_fit(pairs).image(pair.original) is not none }
}

spec fn are_distinct_landmarks(marks: Map<Label, Mark>, sightings: [Sighting]) -> Bool {
  every at, sighting in sightings {
    is_landmark(marks, sighting.name)
      and every earlier in 0..at { sightings[earlier].name != sighting.name }
  }
}

spec fn is_landmark(marks: Map<Label, Mark>, name: Str) -> Bool {
  marks.get(name) is some(mark) and mark.kind == :landmark
}

// Each sighting, beside its landmark's original position. An unknown name gets a dummy one.
pub spec fn pairs_of(marks: Map<Label, Mark>, sightings: [Sighting]) -> [Pair] {
  sightings.map(sighting => Pair {
    original: marks.get(sighting.name)?.position else sighting.position,
    seen: sighting.position,
  })
}

// The least-squares map from the first load to the one with these sightings.
pub spec fn fit_of(marks: Map<Label, Mark>, sightings: [Sighting]) -> Affine {
  best_fit(pairs_of(marks, sightings))
}

// Whether the fit has a miss for each sighting, which compares it with where the transform puts
// that landmark's original position.
pub spec fn Registry.reports_every_miss(self, sightings: [Sighting], fit: Fit) -> Bool {
  fit.misses.size == sightings.size and every at, miss in fit.misses {
    miss.name == sightings[at].name
      and miss.seen == sightings[at].position
      and @marks.get(miss.name) is some(mark)
      and fit.transform.exact().takes(mark.position, miss.predicted)
  }
}
