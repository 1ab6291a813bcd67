// revisit FILE COMMAND
//
// Drives the revisit library, and keeps one grid's registry in a JSON file.
import cli
import io
import json
import revisit { Kind, Label, Microns, Point, Registry, Sighting, Tolerance }
import system
import ./report

// A file is only ever created, which replaces nothing, or changed by `change_registry`.
claim never uses files except [files.read, io.save_new, change_registry]

// Remembers spots on a specimen grid, and finds them again after a reload. Positions are in
// micrometers, with up to three decimal places.
data Options { file: cli.File, command: Command }

type Command =
  | new  // start a registry for a grid
  | landmark(Note)  // note a landmark, before the first reload
  | spot(Note)  // note a spot where it is now
  | reload(FitArguments)  // start a new load, given where the landmarks are now
  | refit(FitArguments, RefitOptions)  // replace this load's fit, if the grid hasn't moved since
  | undo  // take back the latest reload, unless a spot was noted since
  | tolerance(ToleranceArguments)  // print the largest miss that's accepted, or set it to D or off
  | locate(names: List<Text>)  // predict where these marks, or all of them, are now
  | list  // print every mark as it was noted

data Note { name: Label, square: Label, x: Microns, y: Microns }
data ToleranceArguments { operand: ToleranceOperand? }

data FitArguments {
  landmarks: List<SightingOperand>,
  any_miss: Bool,  // ignore the tolerance for this fit
}

data RefitOptions {
  unmoved: Bool,  // the grid hasn't moved, though the positions suggest that it has
}

Options is cli.Cli { file as "FILE", command as "COMMAND" }
Note is cli.Cli { name as "NAME", square as "SQUARE", x as "X", y as "Y" }
FitArguments is cli.Cli { landmarks as "NAME=X,Y" }
ToleranceArguments is cli.Cli { operand as "D" }

data SightingOperand { sighting: Sighting }

SightingOperand is Shown {
  fn text(self) -> Text { report.sighting_operand(@sighting) }
}

SightingOperand is FromText {
  misfit = "must be like tear=-12.5,40, with up to three decimal places"

  fn read(text: Str) -> SightingOperand? {
    (name, some(numbers)) = text.cut_last('=') else return none
    (x, some(y)) = numbers.cut(',') else return none
    position = Point { x: try Microns.read(x), y: try Microns.read(y) }
    SightingOperand { sighting: Sighting { name: try Label.of(name), position } }
  }
}

data ToleranceOperand { tolerance: Tolerance? }

ToleranceOperand is Shown {
  fn text(self) -> Text { report.tolerance_operand(@tolerance) }
}

ToleranceOperand is FromText {
  misfit = "must be off, or a number above 0 with up to three decimal places"

  fn read(text: Str) -> ToleranceOperand? {
    if text == "off" { return ToleranceOperand { tolerance: none } }
    ToleranceOperand { tolerance: try Tolerance.of(try Microns.read(text)) }
  }
}

fn FitArguments.sightings(self) -> List<Sighting> { @landmarks.map(operand => operand.sighting) }

// Carries the load that the registry is still in out to `main`, for its warning.
data RefusedReload { reason: Text, load: Int }

// Returns what to print.
fn run(file: Path, command: Command) -> Text {
  // Only `--unmoved` lets a command cut a spot off from the sightings of its load.
  claim before encode(now) {
    command is :new
      or (command is :refit(_, options) and options.unmoved)
      or (last Registry.from_json(_) returned was and revisit.keeps_spots_anchored(was, now))
  }

  // Only `undo` drops a load, and it drops just the latest.
  claim before encode(now) {
    command is :new
      or (last Registry.from_json(_) returned was
        and if command is :undo {
          was.reloads.size > 0 and now.reloads == was.reloads[..was.reloads.size - 1]
        } else {
          now.reloads.size >= was.reloads.size
        })
  }

  // Only `--any-miss` lets a command store a fit that doesn't meet the tolerance and its 2% limit.
  claim before encode(now) {
    command is :new
      or (command is :reload(arguments) | :refit(arguments, _) and arguments.any_miss)
      or (last Registry.from_json(_) returned was and revisit.new_fits_meet_tolerance(was, now))
  }

  match command {
    :new => {
      io.save_new(file, encode(Registry.new()))
      ""
    }
    :landmark(note) => add(file, :landmark, note)
    :spot(note) => add(file, :spot, note)
    :reload(arguments) => change_registry(file, (edit registry) => {
      fit = registry.reload(arguments.sightings(), arguments.any_miss) catch reason {
        fail RefusedReload { reason: "{reason}", load: registry.load() }
      }

      report.fit(fit, registry.load())
    })
    :refit(arguments, options) => change_registry(file, (edit registry) => {
      fit = registry.refit(arguments.sightings(), options.unmoved, arguments.any_miss)
      report.fit(fit, registry.load())
    })
    :undo => change_registry(file, (edit registry) => {
      dropped = report.current_sightings(registry)
      registry.undo()
      report.undo(dropped, registry.load())
    })
    :tolerance(arguments) => match arguments.operand {
      some(operand) => change_registry(file, (edit registry) => {
        registry.set_tolerance(operand.tolerance)
        report.tolerance(registry)
      })
      none => report.tolerance(Registry.from_json(io.read(file)))
    }
    :locate(names) => report.locations(Registry.from_json(io.read(file)), names)
    :list => report.marks(Registry.from_json(io.read(file)))
  }
}

fn add(file: Path, kind: Kind, note: Note) -> Text {
  change_registry(file, (edit registry) => {
    registry.add(kind, note.name, note.square, Point { x: note.x, y: note.y })
    report.noted(kind, registry.load())
  })
}

// Every change is saved here. Runs take turns, and a change that fails leaves the file alone.
fn change_registry<E>(file: Path, change: pure fn(edit Registry) -> Text fails E) -> Text {
  claim never uses files except [io.update]

  // No command loses or overwrites a mark, even by replacing the whole registry.
  claim before encode(now) {
    last Registry.from_json(_) returned was
      and every name, mark in was.marks { now.marks.get(name) == mark }
  }

  var output = ""
  io.update(file, saved => {
    var registry = Registry.from_json(saved else fail io.error(file, :missing))
    output = change(edit registry)
    encode(registry)
  })

  output
}

fn encode(registry: Registry) -> List<u8> { concat([json.pretty(registry.to_json()), "\n"]) }

// How a run ended. `still_in` is the registry's load, if a reload was refused.
data Outcome { exit_code: u8, still_in: Int? = none }

fn main() -> u8 {
  outcome = run_command_line()
  if not is_failed_reload(outcome) { return outcome.exit_code }

  // The grid has probably moved, but nothing was stored, so a new mark would count in the old load.
  report_error(outcome.exit_code, report.failed_reload(outcome.still_in))
}

// This looks at the arguments themselves too, since a bad FILE stops them from being parsed.
fn is_failed_reload(outcome: Outcome) -> Bool {
  outcome.still_in is not none
    or (outcome.exit_code == 2 and Env.args() is [_, command, ..] and command == "reload")
}

fn run_command_line() -> Outcome {
  options = cli.read<Options>("revisit") catch e { return Outcome { exit_code: cli.report(e) } }
  output = run(options.file.path(), options.command) catch failure {
    return match failure {
      revisit.Problem(problem) => failed(1, report.refusal("{problem}"))
      revisit.Refusal(refusal) => failed(1, report.refusal("{refusal}"))
      RefusedReload(refused) => Outcome {
        ..failed(1, report.refusal(refused.reason)),
        still_in: refused.load,
      }
      revisit.Damaged(damage) => failed(2, "{damage}")
      io.Error(e) => failed(2, "{e}")
    }
  }

  io.with_stdout(print => print(output)) catch e { return failed(3, report.lost_output("{e}")) }
  Outcome { exit_code: 0 }
}

// Prints the message, and returns the outcome of a run that ends with it.
fn failed(exit_code: u8, message: Str) -> Outcome {
  Outcome { exit_code: report_error(exit_code, message) }
}

fn report_error(exit_code: u8, message: Str) -> u8 {
  io.report(exit_code, "revisit: {system.unquoted_line(message)}")
}
