// What the command prints.
import revisit { Registry }
import unicode

pub fn marks(registry: Registry) -> Text {
  var rows: List<List<Text>> = [["name", "kind", "square", "x", "y", "load"]]
  for name, mark in registry.marks {
    at = mark.position
    rows.push([name, mark.kind.name, mark.square, "{at.x}", "{at.y}", "{mark.load}"])
  }

  unicode.format_table(rows, [:left, :left, :left, :right, :right, :right])
}
