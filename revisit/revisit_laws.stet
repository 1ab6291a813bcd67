// What's proved of a registry across several calls, or about where things really are. None of this
// runs.
part of revisit

// If the landmarks are measured exactly, an earlier mark is found where it really is, to the
// nearest nanometer. It was at `place` in the first load, and the grid had moved from there by
// `then` when it was noted, and by `now` in the latest load.
pub proof fn a_mark_is_found_where_it_is(
  registry: Registry,
  name: Str,
  place: Place,
  then: Affine,
  now: Affine,
) {
  require registry.marks.has(name)

  spec marks = registry.marks
  spec reloads = registry.reloads
  spec mark = marks[name]

  require mark.load <= reloads.size
  require moved_by(now, pairs_of(marks, reloads[reloads.size - 1]))
  require if mark.load == 1 {
    place.is_at(mark.position)
  } else {
    moved_by(then, pairs_of(marks, reloads[mark.load - 2]))
      and then.moves(place).is_at(mark.position)
  }

  claim if now.moves(place).nearest_point() is some(position) { registry.locate(name) == position }

  latest = pairs_of(marks, reloads[reloads.size - 1])
  fitting.the_fit_is_the_move(latest, now)
  geometry.same_map_same_place(best_fit(latest), now, place)
  if mark.load == 1 {
    geometry.image_of_a_place(best_fit(latest), place, mark.position)
  } else {
    own = pairs_of(marks, reloads[mark.load - 2])
    fitting.the_fit_is_the_move(own, then)
    geometry.same_map_same_place(best_fit(own), then, place)
    geometry.back_and_forward(best_fit(own), best_fit(latest), place, mark.position)
  }

  prove registry.prediction(name) == now.moves(place).nearest_point()
}

// Errors can't pile up: of all the reloads, only the mark's own and the latest affect its
// prediction.
pub proof fn other_reloads_are_ignored(a: Registry, b: Registry, name: Str) {
  require identical(a.marks, b.marks) and a.marks.has(name)

  spec load = a.marks[name].load

  require load <= a.reloads.size and load <= b.reloads.size
  require load == 1 or a.reloads[load - 2] == b.reloads[load - 2]
  require a.reloads.last() == b.reloads.last()

  claim a.prediction(name) == b.prediction(name)
  claim if a.locate(name) returns position { b.locate(name) == position }
}

// An accepted reload can always be taken back straight away, which leaves the registry and every
// prediction just as they were.
pub proof fn undo_reverses_reload(
  registry: Registry,
  sightings: [Sighting],
  any_miss: Bool,
  name: Str,
) {
  require registry.accepts(sightings, any_miss)

  claim reloaded_and_undone(registry, sightings, any_miss) returns undone
    and identical(undone, registry)
    and undone.prediction(name) == registry.prediction(name)
}

// This is only for the claim above, which can't itself make calls that edit.
fn reloaded_and_undone(registry: Registry, sightings: [Sighting], any_miss: Bool) -> Registry {
  claim succeeds == registry.accepts(sightings, any_miss)
  claim if succeeds { identical(result, registry) }

  var changed = copy registry
  _ = changed.reload(sightings, any_miss)
  changed.undo()
  prove changed.reloads == registry.reloads
  changed
}

// The sightings that an undo drops can always be given straight back with `any_miss`, which leaves
// the registry and every prediction just as they were.
pub proof fn reload_reverses_undo(registry: Registry, name: Str) {
  require registry.reloads.size > 0 and not has_a_spot(registry.marks, registry.reloads.size + 1)

  claim undone_and_reloaded(registry) returns restored
    and identical(restored, registry)
    and restored.prediction(name) == registry.prediction(name)
}

// This too is only for the claim above it.
fn undone_and_reloaded(registry: Registry) -> Registry {
  proved require registry.reloads.size > 0
  claim succeeds == not has_a_spot(registry.marks, registry.reloads.size + 1)
  claim if succeeds { identical(result, registry) }

  var changed = copy registry
  changed.undo()
  _ = changed.reload(registry.reloads[registry.reloads.size - 1], any_miss: true)
  prove changed.reloads == registry.reloads
  changed
}

// Sightings that are refused as a mirror image with no tolerance are never accepted under one, and
// four or more get that same refusal.
pub proof fn a_tolerance_accepts_no_mirror_image(registry: Registry, sightings: [Sighting]) {
  require registry.fit(sightings, any_miss: true) fails Refusal.mirrored

  claim not (registry.fit(sightings) succeeds)
  claim if sightings.size >= 4 { registry.fit(sightings) fails Refusal.mirrored }
}

// Without the landmark that was left out, the others are all kept, and have the same fit.
pub proof fn left_out_is_as_if_not_given(registry: Registry, sightings: [Sighting]) {
  claim if registry.fit(sightings) returns fit {
    registry.fit(without(sightings, fit.left_out)) returns again
      and again.left_out is none
      and again.transform == fit.transform
  }
}

// Suppose that the grid moved by `move`, one sighting is off by more than the tolerance, and the
// others are exact and have a fit. Then no good landmark is left out, and leaving out the wrong one
// gives the true move.
pub proof fn a_good_landmark_is_not_blamed(
  registry: Registry,
  sightings: [Sighting],
  wrong: Sighting,
  move: Affine,
  tolerance: Tolerance,
) {
  spec marks = registry.marks
  spec others = without(sightings, wrong.name)

  require registry.tolerance == tolerance and sightings.has(wrong) and marks.has(wrong.name)
  require others.size >= 4 and can_fit(marks, others) and moved_by(move, pairs_of(marks, others))

  spec original = marks[wrong.name].position

  require not comes_within(move, Pair { original, seen: wrong.position }, tolerance)

  claim if registry.fit(sightings) returns fit and fit.left_out is some(name) {
    name == wrong.name and fit.transform.exact().is_same_map(move)
  }

  best = fit_of(marks, others)
  fitting.the_fit_is_the_move(pairs_of(marks, others), move)
  prove every pair in pairs_of(marks, others) { best.image(pair.original) == pair.seen } by {
    geometry.same_map_same_image(best, move, pair.original)
    geometry.exact_image(move, pair.original, pair.seen)
  }

  geometry.same_map_same_image(best, move, original)
  prove is_suspect(marks, sightings, wrong, tolerance)
  prove suspects_of(marks, sightings, tolerance).has(wrong.name)
}

// What's saved can always be read, and has the same marks, reloads and tolerance.
pub proof fn saving_loses_nothing(registry: Registry) {
  claim Registry.from_json(registry.to_json()) == registry
}
