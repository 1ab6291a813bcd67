// These tests run the real main on a simulated machine.
import server/scenarios {
  CommandResult, check_all_or_nothing, check_concurrent, read_file, run_command, write_file,
}

// Runs a scene on a machine where the file `grid` has four landmarks and a spot.
fn with_grid(scene: fn()) {
  var grid = Registry.new()
  grid.add(:landmark, "a", "A1", Point { x: 0, y: 0 })
  grid.add(:landmark, "b", "A9", Point { x: 100, y: 0 })
  grid.add(:landmark, "c", "J9", Point { x: 100, y: 100 })
  grid.add(:landmark, "d", "J1", Point { x: 0, y: 100 })
  grid.add(:spot, "cell", "D3", Point { x: 30, y: 40 })
  scenarios.run(main, autostart: false, files: [("grid", grid.to_json())], scene)
}

fn printed(lines: [Str]) -> CommandResult { CommandResult { stdout: lines.join("\n") + "\n" } }

fn expect_failure(arguments: Str, exit_code: u8, message: Str) {
  before = read_file("grid")
  expect run_command(arguments) == CommandResult { exit_code, stderr: "revisit: {message}\n" }
  expect read_file("grid") == before
}

test "marks are listed as they were noted" with scenarios {
  with_grid(() => {
    expect run_command("other new") == CommandResult {}
    expect run_command("other landmark tear B2 -1.5 2") == printed(["landmark noted in load 1"])
    expect run_command("other spot 'thin ice' C4 30 -0.004") == printed(["spot noted in load 1"])
    expect run_command("other list") == printed([
      "name      kind      square       x       y  load",
      "tear      landmark  B2      -1.500   2.000     1",
      "thin ice  spot      C4      30.000  -0.004     1",
    ])
  })
}

test "neither a mark nor a file is overwritten" with scenarios {
  with_grid(() => {
    expect_failure(
      "grid spot a B2 1 2",
      1,
      "refused: the name a is taken, and a position is never overwritten",
    )
    expect_failure("grid new", 2, `"grid": it already exists`)
    expect_failure("typo spot e B2 1 2", 2, `"typo": no such file or folder`)
    expect read_file("typo") is none
    write_file("grid", `{"marks":{}}`)
    expect_failure("grid spot e B2 1 2", 2, `the registry is damaged: "reloads": is needed`)
  })
}

test "a bad operand is a usage error" with scenarios {
  operands = each("e B2 1", "e B2 1 nan", "e B2 1 1e99", "e B2 1 0.0001", "' ' B2 1 2", "e '' 1 2")
  with_grid(() => {
    before = read_file("grid")
    expect run_command("grid spot {operands}").exit_code == 2
    expect read_file("grid") == before
  })
}

table Writer | arguments: Str {
  landmark   | "grid landmark e B2 1 2"
  spot       | "grid spot f B2 3 4"
}

test "two commands at once act as if one ran after the other" (first: Writer, second: Writer)
    with scenarios {
  with_grid(() => check_concurrent(first.arguments, second.arguments))
}

test "whatever fails, the registry is the old one or the new one" (writer: Writer) with scenarios {
  with_grid(() => check_all_or_nothing(writer.arguments, reads: ["grid list"]))
}
