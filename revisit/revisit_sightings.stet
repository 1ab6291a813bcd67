// Turns sightings of named landmarks into a fit and its misses. The arithmetic is in fitting.stet.
part of revisit

// Fits all of these landmarks, whatever it misses them by.
fn fit_landmarks(marks: Map<Label, Mark>, sightings: [Sighting]) -> Fit fails Problem | Refusal {
  claim succeeds == can_fit(marks, sightings)
  claim if succeeds {
    result.transform == fitting.fit(pair_up(marks, sightings))
      and result.misses == measure_misses(marks, sightings, result.transform)
      and result.left_out is none
  }

  claim if succeeds {
    result.transform.exact() == fit_of(marks, sightings)
      and is_least_squares(result.transform, pairs_of(marks, sightings))
  }

  claim (fails Refusal.mirrored) == is_mirror_image(marks, sightings)

  transform = fitting.fit(pair_up(marks, sightings))
  Fit { transform, misses: measure_misses(marks, sightings, transform) }
}

// The transform of sightings that are already known to have a fit.
fn accepted_transform(marks: Map<Label, Mark>, sightings: [Sighting]) -> Transform {
  proved require can_fit(marks, sightings)
  claim result.exact() == fit_of(marks, sightings)
  claim result == fitting.fit(pair_up(marks, sightings))

  fitting.fit(pair_up(marks, sightings)) catch _ { never }
}

// Puts each sighting beside its landmark's original position.
fn pair_up(marks: Map<Label, Mark>, sightings: [Sighting]) -> List<Pair> fails Problem {
  claim succeeds == are_distinct_landmarks(marks, sightings)
  claim if succeeds { result == pairs_of(marks, sightings) }
  claim if fails :not_a_landmark(name) {
    not is_landmark(marks, name) and any sighting in sightings { sighting.name == name }
  } else if fails {
    fails :sighted_twice(name) and sightings.count(sighting => sighting.name == name) >= 2
  }

  var pairs = List<Pair>(), names = Set<Text>()
  for at, sighting in sightings {
    invariant every name in names {
      any earlier in 0..at { sightings[earlier].name == name }
    }

    invariant every earlier in 0..at { names.has(sightings[earlier].name) }

    mark = marks.get(sighting.name) else fail :not_a_landmark(sighting.name)
    if mark.kind != :landmark { fail :not_a_landmark(sighting.name) }
    if names.has(sighting.name) { fail :sighted_twice(sighting.name) }
    names.add(sighting.name)
    pairs.push(Pair { original: mark.position, seen: sighting.position })
  }

  pairs
}

fn measure_misses(
  marks: Map<Label, Mark>,
  sightings: [Sighting],
  transform: Transform,
) -> List<Miss> fails Problem {
  proved require are_distinct_landmarks(marks, sightings) and transform.denominator.value() > 0

  spec pairs = pairs_of(marks, sightings)

  claim succeeds == every pair in pairs { transform.exact().image(pair.original) is not none }
  claim if succeeds {
    result.size == sightings.size and every at, miss in result {
      miss.name == sightings[at].name
        and miss.seen == pairs[at].seen
        and miss.predicted == transform.exact().image(pairs[at].original)
    }
  }

  var misses = List<Miss>()
  for sighting in sightings {
    original = marks[sighting.name].position
    predicted = transform.apply(original) else fail Problem.out_of_range(sighting.name)
    misses.push(Miss { name: sighting.name, seen: sighting.position, predicted })
  }

  misses
}
