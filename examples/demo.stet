// Notes a spot, and finds it again after the grid has been turned a quarter and shifted.
import revisit { Point, Registry, Sighting }

fn find_cell() -> Point {
  var grid = Registry.new()
  grid.add(:landmark, "tear", "A1", Point { x: 0, y: 0 })
  grid.add(:landmark, "dust", "A9", Point { x: 800, y: 0 })
  grid.add(:landmark, "crack", "J1", Point { x: 0, y: 800 })
  grid.add(:spot, "cell", "D3", Point { x: 250, y: 310.5 })

  fit = grid.reload([
    Sighting { name: "tear", position: Point { x: 40, y: -15 } },
    Sighting { name: "dust", position: Point { x: 40, y: 785 } },
    Sighting { name: "crack", position: Point { x: -760, y: -15 } },
  ])

  for miss in fit.misses { Console.print("{miss.name} misses by {miss.distance()}") }
  grid.locate("cell")
}

fn main() {
  cell = find_cell()
  Console.print("the cell is at {cell.x}, {cell.y}")
}

expect find_cell() == Point { x: -270.5, y: 235 }
