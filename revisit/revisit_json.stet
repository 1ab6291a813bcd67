// Saves a registry as JSON, and checks one that's read back.
part of revisit

// What a file holds. It only becomes a Registry once `from_json` has checked it.
data Saved { marks: Map<Label, Mark>, reloads: List<List<Sighting>>, tolerance: Tolerance? }

Saved is Json { is_saved = true }

fn Registry.saved(self) -> Saved {
  Saved { marks: @marks, reloads: @reloads, tolerance: @tolerance }
}

pub data Damaged { reason: Text }

pub Damaged is Shown {
  fn text(self) -> Text { "the registry is damaged: {@reason}" }
}

pub fn Registry.to_json(self) -> Text { json.encode(@saved()) }

// Reads what `to_json` wrote, and refuses a registry that the methods here couldn't have made.
pub fn Registry.from_json(contents: [u8]) -> Registry fails Damaged {
  claim if json.decode_saved<Saved>(contents) returns saved {
    succeeds == is_sound(saved.marks, saved.reloads)
      and if succeeds {
        identical(result.marks, saved.marks)
          and result.reloads == saved.reloads
          and result.tolerance == saved.tolerance
      }
  } else {
    fails
  }

  claim every registry: Registry {
    if json.spells(contents, registry.saved()) { succeeds and result == registry }
  }

  saved = json.decode_saved<Saved>(contents) catch e { fail Damaged { reason: "{e}" } }
  prove every registry: Registry {
    if json.spells(contents, registry.saved()) { is_sound(saved.marks, saved.reloads) }
  } by {
    prove saved.marks == registry.marks and saved.reloads == registry.reloads
    prove every sightings in saved.reloads { can_fit(saved.marks, sightings) } by {
      more_marks_change_no_fit(registry.marks, saved.marks, sightings)
    }
  }

  for name, mark in saved.marks {
    invariant every other, done in saved.marks {
      _rest.has(other) or has_a_load(done, saved.reloads.size)
    }

    last_load = if mark.kind == :landmark { 1 } else { saved.reloads.size + 1 }
    if not (1 <= mark.load <= last_load) {
      fail Damaged { reason: "{name} can't have been noted in load {mark.load}" }
    }
  }

  for at, sightings in saved.reloads {
    invariant every done in 0..at { can_fit(saved.marks, saved.reloads[done]) }

    _ = fit_landmarks(saved.marks, sightings) catch e {
      fail Damaged { reason: "load {at + 2}: {e}" }
    }
  }

  Registry { marks: saved.marks, reloads: saved.reloads, tolerance: saved.tolerance }
}
