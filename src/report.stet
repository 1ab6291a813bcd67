// What the command prints.
import printf
import revisit { Fit, Registry }
import unicode

pub fn marks(registry: Registry) -> Text {
  var rows: List<List<Text>> = [["name", "kind", "square", "x", "y", "load"]]
  for name, mark in registry.marks {
    at = mark.position
    rows.push([name, mark.kind.name, mark.square, "{at.x}", "{at.y}", "{mark.load}"])
  }

  unicode.format_table(rows, [:left, :left, :left, :right, :right, :right])
}

// Lists every mark if there are no names.
pub fn locations(registry: Registry, names: [Text]) -> Text {
  var rows: List<List<Text>> = [["name", "kind", "square", "x", "y"]]
  wanted: List<Text> = if names.is_empty() {
    registry.marks.map((name, _) => "{name}")
  } else {
    copy names
  }

  for index, at in registry.locate_each(wanted) {
    mark = registry.marks.get(wanted[index]) else panic("this mark was just located")
    rows.push([wanted[index], mark.kind.name, mark.square, "{at.x}", "{at.y}"])
  }

  unicode.format_table(rows, [:left, :left, :left, :right, :right])
}

pub fn fit(accepted: Fit, load: Int) -> Text {
  motion = accepted.transform.motion() else panic("a fit to 64-bit positions is in a float's range")
  var text = "load {load}: rotated {motion.degrees.round_to(2).to_fixed(2)} degrees, "
  text += "scaled by {motion.least_scale.to_fixed(4)} to {motion.most_scale.to_fixed(4)}\n"

  var rows: List<List<Text>> = [["landmark", "miss"]]
  for miss in accepted.misses { rows.push([miss.name, miss.distance().to_fixed(3)]) }
  text += unicode.format_table(rows, [:left, :right])
  if accepted.misses.size == 3 {
    text += "Three landmarks always fit exactly, so it takes a fourth to show an error.\n"
  }

  if accepted.left_out is some(name) {
    text += "Left out of the fit: {printf.replace_control_chars(name)}\n"
  }

  text
}

// `dropped` has the operands that would make that reload again.
pub fn undo(dropped: [Text], load: Int) -> Text {
  var text = "back in load {load}\n"
  text += "Dropped: {printf.replace_control_chars(dropped.join(" "))}\n"
  text + "If the grid has moved since load {load}, note nothing until a reload is accepted.\n"
}
