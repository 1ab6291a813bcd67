// What the command prints.
import revisit { Fit, Registry }
import unicode

pub fn marks(registry: Registry) -> Text {
  var rows: List<List<Text>> = [["name", "kind", "square", "x", "y", "load"]]
  for name, mark in registry.marks {
    at = mark.position
    rows.push([name, mark.kind.name, mark.square, "{at.x}", "{at.y}", "{mark.load}"])
  }

  unicode.format_table(rows, [:left, :left, :left, :right, :right, :right])
}

// Lists every mark if there are no names.
pub fn locations(registry: Registry, names: [Text]) -> Text {
  var rows: List<List<Text>> = [["name", "kind", "square", "x", "y"]]
  if names.is_empty() {
    for name, _ in registry.marks { rows.push(location(registry, name)) }
  } else {
    for name in names { rows.push(location(registry, name)) }
  }

  unicode.format_table(rows, [:left, :left, :left, :right, :right])
}

fn location(registry: Registry, name: Str) -> List<Text> {
  at = registry.locate(name)
  mark = registry.marks.get(name) else panic("locate found this mark")
  [name, mark.kind.name, mark.square, "{at.x}", "{at.y}"]
}

pub fn fit(accepted: Fit, load: Int) -> Text {
  motion = accepted.transform.motion() else panic("a fit to 64-bit positions is in a float's range")
  var text = "load {load}: rotated {motion.degrees.to_fixed(2)} degrees, "
  text += "scaled by {motion.least_scale.to_fixed(4)} to {motion.most_scale.to_fixed(4)}\n"

  var rows: List<List<Text>> = [["landmark", "miss"]]
  for miss in accepted.misses { rows.push([miss.name, miss.distance().to_fixed(3)]) }
  text += unicode.format_table(rows, [:left, :right])
  if accepted.misses.size == 3 {
    text += "Three landmarks always fit exactly, so it takes a fourth to show an error.\n"
  }

  text
}
