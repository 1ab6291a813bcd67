// revisit FILE COMMAND
//
// Drives the revisit library, and keeps one grid's registry in a JSON file.
import cli
import io
import json
import revisit { Kind, Label, Microns, Point, Registry }
import system
import ./report

// Remembers spots on a specimen grid, and finds them again after a reload. Positions are in
// micrometers, with up to three decimal places.
data Options { file: cli.File, command: Command }

type Command =
  | new             // start a registry for a grid
  | landmark(Note)  // note a landmark, before the first reload
  | spot(Note)      // note a spot where it is now
  | list            // print every mark as it was noted

data Note { name: Label, square: Label, x: Microns, y: Microns }

Options is cli.Cli { file as "FILE", command as "COMMAND" }
Note is cli.Cli { name as "NAME", square as "SQUARE", x as "X", y as "Y" }

// Returns what to print.
fn run(file: Path, command: Command) -> Text {
  match command {
    :new => {
      io.save_new(file, encode(Registry.new()))
      ""
    }
    :landmark(note) => add(file, :landmark, note)
    :spot(note) => add(file, :spot, note)
    :list => report.marks(Registry.from_json(io.read(file)))
  }
}

fn add(file: Path, kind: Kind, note: Note) -> Text {
  change_registry(file, (edit registry) => {
    registry.add(kind, note.name, note.square, Point { x: note.x, y: note.y })
    "{kind.name} noted in load {registry.load()}\n"
  })
}

// Every change is saved here. Runs take turns, and a change that fails leaves the file alone.
fn change_registry<E>(file: Path, change: pure fn(edit Registry) -> Text fails E) -> Text {
  var output = ""
  io.update(file, saved => {
    var registry = Registry.from_json(saved else fail io.error(file, :missing))
    output = change(edit registry)
    encode(registry)
  })

  output
}

fn encode(registry: Registry) -> List<u8> { concat([json.pretty(registry.to_json()), "\n"]) }

fn report_error(exit_code: u8, message: Str) -> u8 {
  io.report(exit_code, "revisit: {system.unquoted_line(message)}")
}

fn main() -> u8 {
  options = cli.read<Options>("revisit") catch e { return cli.report(e) }
  output = run(options.file.path(), options.command) catch failure {
    return match failure {
      revisit.Problem(problem) => report_error(1, "refused: {problem}")
      revisit.Damaged(damage) => report_error(2, "{damage}")
      io.Error(e) => report_error(2, "{e}")
    }
  }

  io.with_stdout(print => print(output)) catch e {
    return report_error(3, "the command was carried out, but its output was lost: {e}")
  }

  0
}
