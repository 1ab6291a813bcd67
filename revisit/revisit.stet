// Remembers spots on a microscope specimen grid, and finds them again after the grid is reloaded.
pub module

// This covers the whole library, and any file that `from_json` is given.
must not panic

part revisit_json, revisit_laws, revisit_lemmas, revisit_sightings, revisit_spec, revisit_tolerance

import json { Json }
import ./fitting { Pair, are_good, best_fit, is_least_squares, keeps_lengths, moved_by }
import ./geometry { Affine, Place }

pub type Microns = geometry.Microns
pub type Point = geometry.Point
pub type Transform = geometry.Transform
pub type Refusal = fitting.Refusal

pub type Label = Text where not it.is_blank(), "can't be blank"
pub type Kind = landmark | spot

// The largest miss that a new fit may have.
pub type Tolerance = Microns where it > 0, "must be above 0"

// A place on the grid, just as it was noted. `load` says when: 1 is before the first reload.
pub data Mark { kind: Kind, square: Label, position: Point, load: Int }

// Where a landmark was found after a reload.
pub data Sighting { name: Label, position: Point }

pub data Miss { name: Label, seen: Point, predicted: Point }

// How far the fit misses the landmark, in micrometers.
pub fn Miss.distance(self) -> F64 { @seen.distance_to(@predicted) }

// An accepted fit, from the first load to the current one. A landmark that was left out still has
// its miss, though the transform doesn't rest on it and its sighting isn't stored.
pub data Fit { transform: Transform, misses: List<Miss>, left_out: Label? = none }

pub type Problem =
  | name_taken(Text)
  | late_landmark
  | no_such_mark(Text)
  | never_reloaded
  | seems_moved
  | nothing_to_undo
  | would_lose_spot(Text)
  | not_a_landmark(Text)
  | sighted_twice(Text)
  | out_of_range(Text)
  | too_few_to_check(Int)
  | needs_a_fifth(Tolerance)
  | no_suspect(Tolerance)
  | several_suspects(List<Label>)
  | stretched

pub Problem is Shown {
  fn text(self) -> Text {
    match self {
      :name_taken(name) => "the name {name} is taken, and a position is never overwritten"
      :late_landmark => "landmarks can only be added before the first reload"
      :no_such_mark(name) => "no spot or landmark is named {name}"
      :never_reloaded => "there's no fit to replace, since the grid hasn't been reloaded"
      :seems_moved => "the grid seems to have moved: use reload, or refit --unmoved if it hasn't"
      :nothing_to_undo => "there's no reload to take back"
      :would_lose_spot(name) => "the spot {name} was noted after this reload, and would be lost"
      :not_a_landmark(name) => "no landmark is named {name}"
      :sighted_twice(name) => "the landmark {name} is given twice"
      :out_of_range(name) => "the predicted position of {name} is too large to represent"
      :too_few_to_check(count) => "too few landmarks: a tolerance needs 4, and this has {count}"
      :needs_a_fifth(tolerance) =>
        "the misses are over {tolerance}, and it takes a fifth landmark to tell which is wrong"
      :no_suspect(tolerance) => "the misses are over {tolerance}, and no one landmark explains it"
      :several_suspects(names) => "can't tell which landmark is wrong: {names.join(", ")}"
      :stretched => "this fit stretches or shrinks the grid by more than 2%: check the sightings, or use --any-miss"
    }
  }
}

// One grid. It holds only measurements and a tolerance, and nothing that a fit has worked out.
pub type Registry {
  pub readonly marks: Map<Label, Mark>,
  pub readonly reloads: List<List<Sighting>>,
  pub readonly tolerance: Tolerance?,
}
  // Every stored reload still fits, and every mark was noted in a load that there has been.
  claim is_sound(@marks, @reloads)

  // No mark is ever overwritten or lost.
  claim every method {
    every name, mark in old @marks { @marks.get(name) == mark }
  }

  // Nor are the sightings of a load that has ended, on which its spots' predictions rest.
  claim every method {
    @reloads.size >= (old @reloads).size - 1
      and every at in 0..(old @reloads).size - 1 { @reloads[at] == (old @reloads)[at] }
  }

  // Only `undo` drops a load.
  claim every method except [undo] { @reloads.size >= old @reloads.size }

  // A load that has a spot is never dropped, and never gets sightings that agree with its own on
  // fewer than two landmarks. `refit` claims the same, unless it's told that the grid hasn't moved.
  claim every method except [refit] { keeps_spots_anchored(old self, self) }

  // Under a tolerance, a new fit rests on four or more landmarks, misses none by more than that,
  // and changes no length by more than 2%. `reload` and `refit` claim the same, unless they're told
  // `any_miss`.
  claim every method except [reload, refit] { new_fits_meet_tolerance(old self, self) }
  claim every method except [set_tolerance] { @tolerance == old @tolerance }

  // A refusal changes nothing, even in a method that's added later.
  claim every method {
    if fails { identical(self, old self) }
  }

pub fn Registry.new() -> Registry { Registry { marks: Map(), reloads: [], tolerance: none } }

// The number of the current load, counting from 1.
pub fn Registry.load(self) -> Int { @reloads.size + 1 }

// Sets or removes the tolerance for later fits. The stored ones stay as they are.
pub fn Registry.set_tolerance(edit self, tolerance: Tolerance?) {
  claim @tolerance == tolerance
  claim identical(@marks, old @marks) and @reloads == old @reloads

  @tolerance = tolerance
}

// Notes a mark at the stage position that it has in the current load.
pub fn Registry.add(edit self, kind: Kind, name: Label, square: Label, position: Point)
    fails Problem {
  claim fails == ((old @marks).has(name) or (kind == :landmark and @reloads.size > 0))
  claim if succeeds {
    @marks.get(name) == Mark { kind, square, position, load: @reloads.size + 1 }
  }

  claim @reloads == old @reloads

  if @marks.has(name) { fail :name_taken(name) }

  // A late landmark's original position could only come from a fit, whose error later fits would
  // then inherit.
  if kind == :landmark and not @reloads.is_empty() { fail :late_landmark }
  @marks[name] = Mark { kind, square, position, load: @load() }
  prove every sightings in @reloads { can_fit(@marks, sightings) } by {
    more_marks_change_no_fit(old @marks, @marks, sightings)
  }
}

// Starts a new load, given where some or all of the landmarks are now. It's fitted as by `fit`.
pub fn Registry.reload(edit self, sightings: [Sighting], any_miss: Bool = false) -> Fit
    fails Problem | Refusal {
  claim any_miss or new_fits_meet_tolerance(old self, self)
  claim succeeds == (old self).accepts(sightings, any_miss)
  claim if (old self).fit(sightings, any_miss) fails reason { fails reason }
  claim identical(@marks, old @marks)
  claim if succeeds {
    @reloads == old @reloads + [without(sightings, result.left_out)]
      and @reports_every_miss(sightings, result)
  }

  claim if succeeds { result == (old self).fit(sightings, any_miss) }

  fit = @fit(sightings, any_miss)
  @reloads.push(leave_out(sightings, fit.left_out))
  fit
}

// Replaces the current load's sightings, to correct or add to them while the grid stays in place.
// Unlike another reload, it doesn't leave the spots noted in this load tied to the worse fit.
// If there are such spots, it's refused when the grid seems to have moved, unless `unmoved` says
// that it hasn't. A landmark that's left out of the fit doesn't count in that check.
pub fn Registry.refit(
  edit self,
  sightings: [Sighting],
  unmoved: Bool = false,
  any_miss: Bool = false,
) -> Fit fails Problem | Refusal {
  claim any_miss or new_fits_meet_tolerance(old self, self)
  claim unmoved or keeps_spots_anchored(old self, self)
  claim succeeds
    == (@reloads.size > 0
      and (old self).fit(sightings, any_miss) returns accepted
      and (unmoved or (old self).shows_no_move(without(sightings, accepted.left_out))))

  claim if @reloads.size == 0 {
    fails Problem.never_reloaded
  } else if (old self).fit(sightings, any_miss) fails reason {
    fails reason
  } else if fails {
    fails Problem.seems_moved
  }

  claim identical(@marks, old @marks)
  claim if succeeds {
    @reloads == (old @reloads).with_item_at(@reloads.size - 1, without(sightings, result.left_out))
      and @reports_every_miss(sightings, result)
  }

  claim if succeeds { result == (old self).fit(sightings, any_miss) }

  if @reloads.is_empty() { fail Problem.never_reloaded }
  fit = @fit(sightings, any_miss)
  kept = leave_out(sightings, fit.left_out)
  has_spots = @first_spot_of_load() is not none
  if has_spots and not unmoved and not two_agree(@reloads[@reloads.size - 1], kept) {
    fail Problem.seems_moved
  }

  @reloads[@reloads.size - 1] = kept
  fit
}

// Takes back the latest reload, so that the load before it is the current one again, with the fit
// that it had. It's refused if a spot has been noted since, because that spot's position means
// nothing without the sightings of its load.
pub fn Registry.undo(edit self) fails Problem {
  claim identical(@marks, old @marks)
  claim if (old @reloads).size == 0 {
    fails :nothing_to_undo
  } else if has_a_spot(@marks, (old @reloads).size + 1) {
    fails :would_lose_spot(name) and @marks.get(name)?.load == (old @reloads).size + 1
  } else {
    succeeds and @reloads == (old @reloads)[..(old @reloads).size - 1]
  }

  if @reloads.is_empty() { fail :nothing_to_undo }
  if @first_spot_of_load() is some(name) { fail :would_lose_spot(name) }
  _ = @reloads.pop()
}

// The name of the first spot that was noted in the current load.
fn Registry.first_spot_of_load(self) -> Label? {
  claim (result is not none) == has_a_spot(@marks, @reloads.size + 1)
  claim if result is some(name) { @marks.get(name)?.load == @reloads.size + 1 }

  for name, mark in @marks {
    if mark.kind == :spot and mark.load == @load() { return name }
  }

  none
}

// Two sightings of a landmark agree if they're at most this far apart.
const max_drift: Microns = 5

// Whether at least two landmarks are seen about where they were.
fn two_agree(was: [Sighting], now: [Sighting]) -> Bool {
  proved require was.all_distinct(sighting => sighting.name)
  proved require now.all_distinct(sighting => sighting.name)
  claim result == agree_on_two(was, now)

  positions = Map.of(was, sighting => (sighting.name, sighting.position))
  agreeing = now.filter(sighting => {
    positions.get(sighting.name) is some(earlier)
      and earlier.is_within(max_drift, sighting.position)
  })

  prove every sighting in agreeing { now.has(sighting) and agrees(was, sighting) }
  prove if agreeing.size >= 2 { agreeing[0].name != agreeing[1].name }
  agreeing.size >= 2
}

// Fits the sightings to the landmarks' original positions, and stores nothing. The fit has to meet
// the tolerance, if there is one, unless `any_miss` says to ignore it. That limits its misses, and
// it mustn't stretch or shrink the grid by more than 2%. If the misses are over, and just one
// landmark explains why, that one is left out.
pub fn Registry.fit(self, sightings: [Sighting], any_miss: Bool = false) -> Fit
    fails Problem | Refusal {
  claim succeeds == @accepts(sightings, any_miss)
  claim if succeeds { @reports_every_miss(sightings, result) }
  claim if succeeds {
    result.transform == fitting.fit(pair_up(@marks, without(sightings, result.left_out)))
  }

  claim if succeeds {
    result.transform.exact() == fit_of(@marks, without(sightings, result.left_out))
      and is_least_squares(result.transform, pairs_of(@marks, without(sightings, result.left_out)))
  }

  claim if succeeds {
    if @tolerance is some(tolerance) and not any_miss {
      meets_tolerance(@marks, without(sightings, result.left_out), tolerance)
        and result.left_out == sole_suspect(@marks, sightings, tolerance)
    } else {
      result.left_out is none
    }
  }

  // A refusal is passed on with its reason, unless the tolerance has a better answer.
  claim if pair_up(@marks, sightings) fails problem { fails Problem(given) and given == problem }
  claim if pair_up(@marks, sightings) returns pairs and fitting.fit(pairs) fails refusal {
    (fails Refusal(given) and given == refusal)
      or (@tolerance is some(tolerance)
        and not any_miss
        and (sightings.size < 4 or suspects_of(@marks, sightings, tolerance).size > 0))
  }

  claim (fails Refusal.mirrored)
    == (is_mirror_image(@marks, sightings)
      and (@tolerance is none or any_miss or sightings.size >= 4))

  claim if @tolerance is some(tolerance) and not any_miss {
    if fit_within(@marks, sightings, tolerance) fails reason { fails reason }
  }

  // Each branch has its own step, since one for both takes the prover far longer.
  if @tolerance is some(tolerance) and not any_miss {
    fit = fit_within(@marks, sightings, tolerance)
    proof every_miss_is_measured(self, sightings, fit)
    fit
  } else {
    fit = fit_landmarks(@marks, sightings)
    proof every_miss_is_measured(self, sightings, fit)
    fit
  }
}

// Predicts where a spot or a landmark is in the current load.
pub fn Registry.locate(self, name: Str) -> Point fails Problem {
  claim if @marks.get(name) is some(mark) and mark.load == @reloads.size + 1 {
    succeeds and result == mark.position
  }

  claim if not @marks.has(name) {
    fails :no_such_mark(name)
  } else if @prediction(name) is some(position) {
    succeeds and result == position
  } else {
    fails :out_of_range(name)
  }

  @predict(name, @transforms())
}

// The same for many marks. It's much faster, since it works out the fits only once.
pub fn Registry.locate_each(self, names: [Text]) -> List<Point> fails Problem {
  claim succeeds == every name in names { @prediction(name) is not none }
  claim if succeeds {
    result.size == names.size and every at, name in names { result[at] == @prediction(name) }
  }

  transforms = @transforms()
  names.map(name => @predict(name, transforms))
}

// The transform of each reload, in order.
fn Registry.transforms(self) -> List<Transform> {
  claim result.size == @reloads.size
  claim every at, transform in result { transform.exact() == fit_of(@marks, @reloads[at]) }

  @reloads.map(sightings => accepted_transform(@marks, sightings))
}

fn Registry.predict(self, name: Str, transforms: [Transform]) -> Point fails Problem {
  proved require transforms.size == @reloads.size
  proved require every at, transform in transforms {
    transform.exact() == fit_of(@marks, @reloads[at])
  }

  claim if @prediction(name) is some(position) { succeeds and result == position } else { fails }

  mark = @marks.get(name) else fail :no_such_mark(name)
  if mark.load == @load() { return mark.position }

  prove every transform in transforms {
    transform.denominator.value() > 0 and transform.exact().area() > 0
  }

  // Every fit starts from the first load, so no prediction goes through more than two.
  latest = transforms[@reloads.size - 1]
  position = if mark.load == 1 {
    latest.apply(mark.position)
  } else {
    latest.after(transforms[mark.load - 2].inverse()).apply(mark.position)
  }

  position else fail :out_of_range(name)
}
