// What the command prints.
import printf
import revisit { Fit, Kind, Registry, Sighting, Tolerance }
import unicode

// The advice for whenever the grid may not be in the load that the registry is in.
const note_nothing = "note nothing until a reload is accepted"

pub fn noted(kind: Kind, load: Int) -> Text { "{kind.name} noted in load {load}\n" }

pub fn marks(registry: Registry) -> Text {
  var rows: List<List<Text>> = [["name", "kind", "square", "x", "y", "load"]]
  for name, mark in registry.marks {
    at = mark.position
    rows.push([name, mark.kind.name, mark.square, "{at.x}", "{at.y}", "{mark.load}"])
  }

  unicode.format_table(rows, [:left, :left, :left, :right, :right, :right])
}

// Lists every mark if there are no names.
pub fn locations(registry: Registry, names: [Text]) -> Text {
  var rows: List<List<Text>> = [["name", "kind", "square", "x", "y"]]
  wanted: List<Text> = if names.is_empty() {
    registry.marks.map((name, _) => "{name}")
  } else {
    copy names
  }

  for index, at in registry.locate_each(wanted) {
    mark = registry.marks.get(wanted[index]) else panic("this mark was just located")
    rows.push([wanted[index], mark.kind.name, mark.square, "{at.x}", "{at.y}"])
  }

  unicode.format_table(rows, [:left, :left, :left, :right, :right])
}

pub fn fit(accepted: Fit, load: Int) -> Text {
  motion = accepted.transform.motion() else panic("a fit to 64-bit positions is in a float's range")
  var text = "load {load}: rotated {motion.degrees.round_to(2).to_fixed(2)} degrees, "
  text += "scaled by {motion.least_scale.to_fixed(4)} to {motion.most_scale.to_fixed(4)}\n"

  var rows: List<List<Text>> = [["landmark", "miss"]]
  for miss in accepted.misses { rows.push([miss.name, miss.distance().to_fixed(3)]) }
  text += unicode.format_table(rows, [:left, :right])
  if accepted.misses.size == 3 {
    text += "Three landmarks always fit exactly, so it takes a fourth to show an error.\n"
  }

  if accepted.left_out is some(name) {
    text += "Left out of the fit: {printf.replace_control_chars(name)}\n"
  }

  text
}

// The operands that would make the latest reload again. The first load has none.
pub fn current_sightings(registry: Registry) -> Text {
  sightings = registry.reloads.last() else return ""
  printf.replace_control_chars(sightings.map(sighting_operand).join(" "))
}

// `dropped` is what `current_sightings` gave before the undo.
pub fn undo(dropped: Str, load: Int) -> Text {
  var text = "back in load {load}\n"
  text += "Dropped: {dropped}\n"
  text + "If the grid has moved since load {load}, {note_nothing}.\n"
}

pub fn tolerance(registry: Registry) -> Text {
  "tolerance {tolerance_operand(registry.tolerance)}\n"
}

// These two show a value just as it's typed on the command line.
pub fn sighting_operand(sighting: Sighting) -> Text {
  "{sighting.name}={sighting.position.x},{sighting.position.y}"
}

pub fn tolerance_operand(setting: Tolerance?) -> Text {
  if setting is some(largest_miss) { "{largest_miss}" } else { "off" }
}

// The rest are lines for standard error.
pub fn refusal(reason: Str) -> Text { "refused: {reason}" }

// `still_in` is the registry's load, if the reload got as far as being refused.
pub fn failed_reload(still_in: Int?) -> Text {
  load = still_in else return "no reload was made: {note_nothing}"
  "still in load {load}: {note_nothing}"
}

pub fn lost_output(reason: Str) -> Text {
  "the command was carried out, but its output was lost: {reason}"
}
