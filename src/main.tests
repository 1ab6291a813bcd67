// These tests run the real main on a simulated machine.
import server/scenarios {
  CommandResult, check_all_or_nothing, check_concurrent, read_file, run_command, write_file,
}

// Sightings and messages that several tests use.

const fold_is_wrong =
  "tear=40,-15 dust=40,785 crack=-760,-15 fold=-675,785 pit=-360,385 hole=-1060,285"

// The four corners after a quarter turn, just as `undo` prints them.
const turned =
  "tear=40.000,-15.000 dust=40.000,785.000 crack=-760.000,-15.000 fold=-760.000,785.000"

const only_two = "too few landmarks: a fit needs 3, and this has 2"
const in_line = "the landmarks' new positions lie on or near one line"
const flattened = "the fit would flatten the grid on or near one line: are two landmarks swapped?"
const mirrored = "the landmarks imply a mirror image: did the grid go in upside down?"

const needs_a_fifth =
  "the misses are over 5.000, and it takes a fifth landmark to tell which is wrong"

const stretched =
  "this fit stretches or shrinks the grid by more than 2%: check the sightings, or use --any-miss"

const seems_moved = "the grid seems to have moved: use reload, or refit --unmoved if it hasn't"

const no_reload = "revisit: no reload was made: note nothing until a reload is accepted"

// The line that follows a refused reload.
fn still_in(load: Int) -> Text {
  "revisit: still in load {load}: note nothing until a reload is accepted"
}

// The grids that the tests start from.

// Runs a scene on a machine where the file `grid` has four landmarks and a spot.
fn with_grid(scene: fn()) {
  var grid = Registry.new()
  grid.add(:landmark, "a", "A1", Point { x: 0, y: 0 })
  grid.add(:landmark, "b", "A9", Point { x: 100, y: 0 })
  grid.add(:landmark, "c", "J9", Point { x: 100, y: 100 })
  grid.add(:landmark, "d", "J1", Point { x: 0, y: 100 })
  grid.add(:spot, "cell", "D3", Point { x: 30, y: 40 })
  scenarios.run(main, autostart: false, files: [("grid", grid.to_json())], scene)
}

// The same, after a reload that turned the grid a quarter clockwise.
fn with_reloaded_grid(scene: fn()) {
  with_grid(() => {
    expect run_command("grid reload a=0,0 b=0,-100 d=100,0").exit_code == 0
    scene()
  })
}

// The name, square, x and y of four corners, and then of two more landmarks.
const landmarks: List<(Text, Text, Int, Int)> = [
  ("tear", "A1", 0, 0),
  ("dust", "A9", 800, 0),
  ("crack", "J1", 0, 800),
  ("fold", "J9", 800, 800),
  ("pit", "E5", 400, 400),
  ("hole", "M4", 300, 1100),
]

// Runs a scene on a machine where a new `grid` has been given the first `count` of those, and then
// these commands.
fn with_landmarks(count: Size, commands: [Str], scene: fn()) {
  scenarios.run(main, autostart: false, files: [("grid", Registry.new().to_json())], () => {
    for (name, square, x, y) in landmarks[..count] {
      expect run_command("grid landmark {name} {square} {x} {y}").exit_code == 0
    }

    for command in commands { expect run_command("grid {command}").exit_code == 0 }
    scene()
  })
}

// The same, with four corners and a spot before the commands.
fn with_corners(commands: [Str], scene: fn()) {
  start: List<Str> = ["spot cell D3 250 310.5"]
  with_landmarks(4, start + commands, scene)
}

// Runs a scene on a machine where `grid` is in its second load, in which a spot has been noted.
fn with_late_spot(scene: fn()) {
  with_landmarks(4, ["reload tear=100,50 dust=900,50 crack=100,850", "spot cell D3 300 450"], scene)
}

// The same, with six landmarks, a spot from the first load too, and a tolerance of 5.
fn with_tolerance(scene: fn()) {
  with_landmarks(
    6,
    [
      "spot cell D3 250 310",
      "reload tear=100,50 dust=900,50 crack=100,850 fold=900,850 hole=400,1150",
      "spot virus G7 700 600",
      "tolerance 5",
    ],
    scene,
  )
}

// What the tests expect.

fn printed(lines: [Str]) -> CommandResult { CommandResult { stdout: lines.join("\n") + "\n" } }

// What's printed for an exact fit to the four corners.
fn exact_fit(load: Int, degrees: Str) -> CommandResult {
  printed([
    "load {load}: rotated {degrees} degrees, scaled by 1.0000 to 1.0000",
    "landmark   miss",
    "tear      0.000",
    "dust      0.000",
    "crack     0.000",
    "fold      0.000",
  ])
}

// What's printed for an accepted undo.
fn back_in(load: Int, dropped: Str) -> CommandResult {
  printed([
    "back in load {load}",
    "Dropped: {dropped}",
    "If the grid has moved since load {load}, note nothing until a reload is accepted.",
  ])
}

fn expect_failure(arguments: Str, exit_code: u8, message: Str) {
  before = read_file("grid")
  expect run_command(arguments) == CommandResult { exit_code, stderr: "revisit: {message}\n" }
  expect read_file("grid") == before
}

// Runs a command on `grid`. If it's a reload, it also has to say that it's still in `load`.
fn expect_refusal(command: Str, reason: Str, load: Int = 1) {
  reminder = if command.starts_with("reload") { "\n{still_in(load)}" } else { "" }
  expect_failure("grid {command}", 1, "refused: {reason}{reminder}")
}

// The commands and sightings that the tests choose among.

// Commands for `with_grid`. Between them, the reloads are accepted and refused in every way.
table Attempt       | arguments: Str {
  good_reload       | "reload a=0,0 b=0,-100 d=100,0"
  too_few           | "reload a=0,0 b=100,0"
  originals_in_line | "reload a=0,0 b=100,0 e=0,100"
  sightings_in_line | "reload a=0,0 b=100,0 c=200,1"
  flattened         | "reload a=100,0 b=0,0 c=100,100 d=0,100"
  mirrored          | "reload a=0,0 b=-100,0 d=0,100"
  twice             | "reload a=0,0 b=100,0 a=0,100"
  unknown           | "reload a=0,0 b=100,0 cell=30,40"
  too_large         | "reload a=4e15,0 b=9e15,0 c=9e15,9e15 d=0,9e15"
  malformed         | "reload a=0"
  landmark          | "landmark e A5 50 0"
  spot              | "spot f B2 3 4"
  moved_refit       | "refit a=7,0 b=107,0 d=7,100"
  short_refit       | "refit a=0,0 b=100,0"
  locate            | "locate nobody"
}

// The commands that change `grid`, and whether they're refused until it has been reloaded.
table Writer    | arguments: Str                               | needs_a_reload: Bool {
  landmark      | "grid landmark e B2 1 2"                     | false
  spot          | "grid spot f B2 3 4"                         | false
  reload        | "grid reload a=500,0 b=500,100 c=400,100"    | false
  tolerance     | "grid tolerance 5"                           | false
  refit         | "grid refit a=7,0 b=107,0 d=7,100"           | true
  unmoved_refit | "grid refit a=7,0 b=107,0 d=7,100 --unmoved" | true
  undo          | "grid undo"                                  | true
}

// Runs a scene on a grid that accepts this command.
fn with_grid_for(writer: Writer, scene: fn()) {
  if writer.needs_a_reload { with_reloaded_grid(scene) } else { with_grid(scene) }
}

// Sightings for `with_tolerance`, each off by up to 128 nanometers. The first may be a square off.
data Sighted { shift: i16, errors: [i8; 6], starts_at: u8, is_one_wrong: Bool }

fn Sighted.operands(self) -> Text {
  var operands = List<Text>()
  for at, error in @errors {
    (name, _, x, y) = landmarks[(at + Int(@starts_at)) % 6]
    slip = if at == 0 and @is_one_wrong { 85 } else { 0 }
    operands.push("{name}={Microns(slip - y + @shift)},{Microns.units(x * 1000 + error)}")
  }

  operands.join(" ")
}

// Noting marks, and reading operands.

test "marks are listed as they were noted" with scenarios {
  with_grid(() => {
    expect run_command("other new") == CommandResult {}
    expect run_command("other landmark tear B2 -1.5 2") == printed(["landmark noted in load 1"])
    expect run_command("other spot 'thin ice' C4 30 -0.004") == printed(["spot noted in load 1"])
    expect run_command("other list") == printed([
      "name      kind      square       x       y  load",
      "tear      landmark  B2      -1.500   2.000     1",
      "thin ice  spot      C4      30.000  -0.004     1",
    ])
  })
}

test "neither a mark nor a file is overwritten" with scenarios {
  with_grid(() => {
    expect_refusal("spot a B2 1 2", "the name a is taken, and a position is never overwritten")
    expect_failure("grid new", 2, `"grid": it already exists`)
    expect_failure("typo spot e B2 1 2", 2, `"typo": no such file or folder`)
    expect read_file("typo") is none
    write_file("grid", `{"marks":{}}`)
    expect_failure("grid spot e B2 1 2", 2, `the registry is damaged: "reloads": is needed`)
  })
}

test "a bad operand is a usage error" with scenarios {
  operands = each("e B2 1", "e B2 1 nan", "e B2 1 1e99", "e B2 1 0.0001", "' ' B2 1 2", "e '' 1 2")
  with_grid(() => {
    before = read_file("grid")
    expect run_command("grid spot {operands}").exit_code == 2
    expect read_file("grid") == before
  })
}

test "any landmark can be named in a sighting" (operand: SightingOperand) {
  expect SightingOperand.read("{operand}") == operand
}

test "a malformed sighting isn't read" {
  expect SightingOperand.read(each("a", "a=1", "=1,2", "a=1,2,3", "a=1,", "a=1,0.0001")) is none
}

// Reloading and locating.

test "a reload reports its misses, and moves the predictions but not the notes" with scenarios {
  with_grid(() => {
    noted = run_command("grid list")
    expect run_command("grid reload a=0,0 b=100,0 c=104,100 d=0,100") == printed([
      "load 2: rotated -0.57 degrees, scaled by 0.9959 to 1.0242",
      "landmark   miss",
      "a         1.000",
      "b         1.000",
      "c         1.000",
      "d         1.000",
    ])
    expect run_command("grid refit a=500,0 b=500,100 c=400,100") == printed([
      "load 2: rotated 90.00 degrees, scaled by 1.0000 to 1.0000",
      "landmark   miss",
      "a         0.000",
      "b         0.000",
      "c         0.000",
      "Three landmarks always fit exactly, so it takes a fourth to show an error.",
    ])
    expect run_command("grid locate cell d") == printed([
      "name  kind      square        x       y",
      "cell  spot      D3      460.000  30.000",
      "d     landmark  J1      400.000   0.000",
    ])
    expect run_command("grid locate") == run_command("grid locate a b c d cell")
    expect run_command("grid list") == noted
  })
}

test "a spot that's noted after a reload is found after the next" with scenarios {
  with_reloaded_grid(() => {
    expect run_command("grid spot late B2 20 -10") == printed(["spot noted in load 2"])
    expect run_command("grid reload a=7,0 b=107,0 d=7,100").exit_code == 0
    expect run_command("grid locate late")
      == printed(["name  kind  square       x       y", "late  spot  B2      17.000  20.000"])
  })
}

test "a turn too small to show has no minus sign" with scenarios {
  with_grid(() => {
    output = run_command("grid reload a=0,0 b=100,-0.001 d=0.001,100").stdout
    expect output.lines()[0] == "load 2: rotated 0.00 degrees, scaled by 1.0000 to 1.0000"
  })
}

test "a fit is reported however large or small its scale is" {
  most = Microns.units(Int.max_value())
  was: Microns = each(0.001, most)
  now: Microns = each(0.001, most)
  var grid = Registry.new(), sightings = List<Sighting>()
  for (name, x, y) in [("a", -1, -1), ("b", 1, -1), ("c", -1, 1)] {
    grid.add(:landmark, name, "A1", Point { x: was * x, y: was * y })
    sightings.push(Sighting { name, position: Point { x: now * x, y: now * y } })
  }

  expect report.fit(grid.reload(sightings), 2).starts_with("load 2: rotated 0.00 degrees")
}

// Refusals, and the warning after a reload that fails.

test "a refusal gives its reason, and leaves the file as it was" with scenarios {
  (arguments, reason) = each(
    ("reload", "too few landmarks: a fit needs 3, and this has 0"),
    ("reload a=0,0 b=100,0", only_two),
    ("reload a=0,0 b=100,0 c=200,1", in_line),
    ("reload a=0,0 b=-100,0 d=0,100", mirrored),
    ("reload a=100,0 b=0,0 c=100,100 d=0,100", flattened),
    ("reload a=0,0 b=100,0 a=0,100", "the landmark a is given twice"),
    ("reload a=0,0 b=100,0 cell=30,40", "no landmark is named cell"),
    (
      "refit a=0,0 b=100,0 d=0,100",
      "there's no fit to replace, since the grid hasn't been reloaded",
    ),
    ("locate cell e", "no spot or landmark is named e"),
  )

  with_grid(() => expect_refusal(arguments, reason))
}

test "a refusal after a reload leaves the file as it was" with scenarios {
  (arguments, reason) = each(
    ("refit a=0,0 b=100,0", only_two),
    ("refit a=0,0 b=-100,0 d=0,100", mirrored),
    ("landmark e B2 1 2", "landmarks can only be added before the first reload"),
  )

  with_reloaded_grid(() => expect_refusal(arguments, reason))
}

test "refusals leave a grid with spots from two loads ready for its next reload" with scenarios {
  with_corners(["reload tear=40,-15 dust=40,785 crack=-760,-15", "spot virus G7 -160 85"], () => {
    expect_refusal("undo", "the spot virus was noted after this reload, and would be lost")
    expect_refusal(
      "spot cell B2 1 2",
      "the name cell is taken, and a position is never overwritten",
    )
    expect_refusal("reload tear=800,0 dust=0,0 crack=0,800 fold=800,800", flattened, load: 2)
    expect run_command("grid reload tear=10,20 dust=810,20 crack=10,820 fold=814,820") == printed([
      "load 3: rotated -0.07 degrees, scaled by 0.9995 to 1.0030",
      "landmark   miss",
      "tear      1.000",
      "dust      1.000",
      "crack     1.000",
      "fold      1.000",
    ])
    expect run_command("grid locate") == printed([
      "name   kind      square        x        y",
      "tear   landmark  A1        9.000   20.000",
      "dust   landmark  A9      811.000   20.000",
      "crack  landmark  J1       11.000  820.000",
      "fold   landmark  J9      813.000  820.000",
      "cell   spot      D3      260.401  330.500",
      "virus  spot      G7      109.750  220.000",
    ])
    expect run_command("grid list") == printed([
      "name   kind      square         x        y  load",
      "tear   landmark  A1         0.000    0.000     1",
      "dust   landmark  A9       800.000    0.000     1",
      "crack  landmark  J1         0.000  800.000     1",
      "fold   landmark  J9       800.000  800.000     1",
      "cell   spot      D3       250.000  310.500     1",
      "virus  spot      G7      -160.000   85.000     2",
    ])
  })
}

test "a refused reload says to note nothing" with scenarios {
  with_landmarks(2, ["spot cell D3 200 400"], () => {
    expect_refusal("reload tear=100,50 dust=900,50", only_two)
  })
}

test "every refused reload, and nothing else, says which load it's still in" (
  attempts: [Attempt; 6],
) with scenarios {
  with_grid(() => {
    var load = 1
    for attempt in attempts {
      before = read_file("grid")
      outcome = run_command("grid {attempt.arguments}")
      is_reload = attempt.arguments.starts_with("reload")
      if is_reload and outcome.exit_code == 1 {
        expect outcome.stderr.starts_with("revisit: refused: ")
        expect outcome.stderr.lines()[1..] == [still_in(load)]
      } else {
        expect not (outcome.stdout + outcome.stderr).contains("still in load")
      }

      if outcome.exit_code != 0 {
        expect read_file("grid") == before
      } else if is_reload {
        load += 1
      }
    }
  })
}

test "a mistyped reload says to note nothing" with scenarios {
  message = "NAME=X,Y must be like tear=-12.5,40, with up to three decimal places (see --help)"
  with_corners([], () => {
    expect_failure(
      "grid reload tear=40,-15 dust=40,785 crack=-760.1234,-15",
      2,
      "{message}\n{no_reload}",
    )
  })
}

test "every reload that exits with 2, and nothing else, says that none was made" with scenarios {
  file = each("grid", "damaged", "reload", "missing", "grid/below", "''", "-", "-grid")
  command = each("reload", "refit", "undo", "locate reload", "relaod")
  operands = each("", "a=0,0 b=0,-100 d=100,0", "a=0", "a=0,0 --unmoved", "--any-miss=1", "--help")
  with_grid(() => {
    write_file("damaged", "[")
    outcome = run_command("{file} {command} {operands}")
    if command == "reload" and outcome.exit_code == 2 {
      expect outcome.stderr.starts_with("revisit: ")
      expect outcome.stderr.lines()[1..] == [no_reload]
    } else {
      expect not (outcome.stdout + outcome.stderr).contains("no reload was made")
    }
  })
}

// A refit's check for a move.

test "a refit in place of a reload is refused, and the reload then finds the spot" with scenarios {
  with_late_spot(() => {
    expect_refusal("refit tear=-40,20 dust=760,20 crack=-40,820", seems_moved)
    expect run_command("grid reload tear=-40,20 dust=760,20 crack=-40,820") == printed([
      "load 3: rotated 0.00 degrees, scaled by 1.0000 to 1.0000",
      "landmark   miss",
      "tear      0.000",
      "dust      0.000",
      "crack     0.000",
      "Three landmarks always fit exactly, so it takes a fourth to show an error.",
    ])
    expect run_command("grid locate cell")
      == printed(["name  kind  square        x        y", "cell  spot  D3      160.000  420.000"])
  })
}

test "a refit is accepted if two landmarks are within 5 micrometers" with scenarios {
  with_late_spot(() => {
    expect run_command("grid refit tear=103,54 dust=903,54 crack=103,854 fold=903,854")
      == exact_fit(2, "0.00")
  })
}

test "a landmark doesn't count if it's farther, or wasn't sighted in this load" with scenarios {
  sightings = each(
    "tear=100,50 dust=900,55.001 crack=94.999,850 fold=900,850",
    "tear=0,0 dust=800,0 crack=0,800 fold=800,800",
    // Each is where another one was.
    "tear=900,50 dust=900,850 crack=100,50 fold=100,850",
  )

  with_late_spot(() => expect_refusal("refit {sightings}", seems_moved))
}

test "a refit is compared with the sightings that it would replace" with scenarios {
  with_late_spot(() => {
    expect run_command("grid refit tear=104,50 dust=904,50 crack=104,850").exit_code == 0
    expect_refusal("refit tear=98,50 dust=898,50 crack=98,850", seems_moved)
    expect run_command("grid refit tear=108,50 dust=908,50 crack=108,850").exit_code == 0
  })
}

test "any good refit is accepted with --unmoved, or if its load has no spot" with scenarios {
  (noted_first, noted_last, option) = each(
    ("spot other B2 1 2", "spot cell D3 300 450", "--unmoved"),
    ("spot cell D3 200 400", "list", ""),
  )

  reload = "reload tear=100,50 dust=900,50 crack=100,850"
  with_landmarks(3, [noted_first, reload, noted_last], () => {
    expect run_command("grid refit {option} tear=-40,20 dust=760,20 crack=-40,820") == printed([
      "load 2: rotated 0.00 degrees, scaled by 1.0000 to 1.0000",
      "landmark   miss",
      "tear      0.000",
      "dust      0.000",
      "crack     0.000",
      "Three landmarks always fit exactly, so it takes a fourth to show an error.",
    ])
  })
}

test "a refit's other refusals come first, and --unmoved skips none of them" with scenarios {
  option = each("", "--unmoved")
  (sightings, reason) = each(
    ("tear=0,0 dust=800,0", only_two),
    ("tear=0,0 dust=800,0 crack=400,1", in_line),
    ("tear=0,0 dust=-800,0 crack=0,800", mirrored),
    ("tear=100,50 tear=100,50 crack=0,800", "the landmark tear is given twice"),
    ("tear=0,0 dust=800,0 cell=300,450", "no landmark is named cell"),
  )

  with_late_spot(() => expect_refusal("refit {option} {sightings}", reason))
}

test "only refit takes --unmoved" with scenarios {
  with_grid(() => {
    expect run_command("grid reload --unmoved a=0,0 b=100,0 d=0,100").exit_code == 2
  })
}

test "a landmark that's left out doesn't show that the grid stayed" with scenarios {
  sightings = "tear=100,50 dust=100,850 crack=-700,50 fold=-700,850 hole=400,1150"
  with_tolerance(() => {
    expect_refusal("refit {sightings}", seems_moved)
    expect run_command("grid refit --unmoved {sightings}").stdout
      .ends_with("\nLeft out of the fit: hole\n")
  })
}

test "a mistaken reload that has a spot is mended by refit --unmoved" with scenarios {
  with_corners(["reload {turned}", "spot late A1 100 200"], () => {
    expect run_command("grid undo").exit_code == 1
    expect run_command("grid refit --unmoved tear=0,0 dust=800,0 crack=0,800").exit_code == 0
    expect run_command("grid reload tear=10,0 dust=810,0 crack=10,800").exit_code == 0
    expect run_command("grid locate cell late") == printed([
      "name  kind  square        x        y",
      "cell  spot  D3      260.000  310.500",
      "late  spot  A1      110.000  200.000",
    ])
  })
}

// Setting a tolerance.

test "a tolerance is kept in the file until it's turned off" with scenarios {
  (given, shown) = each(("5", "5.000"), ("0.001", "0.001"), ("1234.5", "1234.500"))
  with_reloaded_grid(() => {
    before = read_file("grid")
    expect run_command("grid tolerance {given}") == printed(["tolerance {shown}"])
    expect run_command("grid tolerance") == printed(["tolerance {shown}"])
    expect run_command("grid tolerance off") == printed(["tolerance off"])
    expect read_file("grid") == before
  })
}

test "new grids and old files have no tolerance, and asking writes nothing" with scenarios {
  with_grid(() => {
    expect run_command("other new") == CommandResult {}
    expect run_command("other tolerance") == printed(["tolerance off"])
    old_file = `{"marks":{},"reloads":[]}`
    write_file("grid", old_file)
    expect run_command("grid tolerance") == printed(["tolerance off"])
    expect read_file("grid") == old_file
  })
}

test "a bad tolerance is a usage error" with scenarios {
  operands = each("0", "-5", "0.0001", "5.0001", "nan", "1e99", "on", "OFF", "''", "5 6", "off 5")
  with_grid(() => {
    before = read_file("grid")
    expect run_command("grid tolerance {operands}").exit_code == 2
    expect read_file("grid") == before
  })
}

test "a tolerance neither alters nor rejects a stored fit" with scenarios {
  with_reloaded_grid(() => {
    expect run_command("grid spot late B2 20 -10").exit_code == 0
    expect run_command("grid reload a=0,0 b=100,0 c=104,100 d=0,100").exit_code == 0
    located = run_command("grid locate")
    expect run_command("grid tolerance 0.5").exit_code == 0
    expect run_command("grid locate") == located
  })
}

// Fitting under a tolerance.

test "a refusal under a tolerance gives the first reason that applies" with scenarios {
  command = each("reload", "refit", "refit --unmoved")
  (sightings, reason) = each(
    ("tear=0,0 cell=1,2", "no landmark is named cell"),
    ("tear=0,0 tear=0,0", "the landmark tear is given twice"),
    ("", "too few landmarks: a tolerance needs 4, and this has 0"),
    ("tear=0,0 dust=800,0 crack=0,800", "too few landmarks: a tolerance needs 4, and this has 3"),
    ("tear=0,0 dust=-800,0 crack=0,800", "too few landmarks: a tolerance needs 4, and this has 3"),
    ("tear=0,0 dust=-800,0 crack=0,800 fold=-800,800", mirrored),
    ("tear=5.001,0 dust=794.999,0 crack=-5.001,800 fold=805.001,800", needs_a_fifth),
    // These misses would be printed as 5.000.
    ("tear=5,0.001 dust=795,-0.001 crack=-5,799.999 fold=805,800.001", needs_a_fifth),
    (
      "tear=40,-15 dust=40,785 crack=-760,-15 fold=-675,785 pit=-360,385",
      "can't tell which landmark is wrong: tear, fold",
    ),
    (
      "pit=-360,385 fold=-675,785 crack=-760,-15 dust=40,785 tear=40,-15",
      "can't tell which landmark is wrong: fold, tear",
    ),
    ("tear=0,0 dust=-800,0 crack=0,800 fold=-800,800 hole=-300,1100", mirrored),
    (
      "tear=0,85 dust=800,0 crack=0,800 fold=885,800 pit=400,400 hole=300,1100",
      "the misses are over 5.000, and no one landmark explains it",
    ),
  )

  with_tolerance(() => expect_refusal("{command} {sightings}", reason, load: 2))
}

test "a miss of exactly the tolerance is within it" with scenarios {
  with_tolerance(() => {
    expect run_command("grid reload tear=3,4 dust=797,-4 crack=-3,796 fold=803,804") == printed([
      "load 3: rotated 0.00 degrees, scaled by 1.0000 to 1.0000",
      "landmark   miss",
      "tear      5.000",
      "dust      5.000",
      "crack     5.000",
      "fold      5.000",
    ])
  })
}

test "a landmark that's one square off is left out, and is still a landmark" with scenarios {
  with_tolerance(() => {
    expect run_command("grid reload {fold_is_wrong}") == printed([
      "load 3: rotated 90.00 degrees, scaled by 1.0000 to 1.0000",
      "landmark    miss",
      "tear       0.000",
      "dust       0.000",
      "crack      0.000",
      "fold      85.000",
      "pit        0.000",
      "hole       0.000",
      "Left out of the fit: fold",
    ])
    expect run_command("grid locate cell virus fold") == printed([
      "name   kind      square         x        y",
      "cell   spot      D3      -270.000  235.000",
      "virus  spot      G7      -510.000  585.000",
      "fold   landmark  J9      -760.000  785.000",
    ])
    expect run_command("grid reload tear=0,0 dust=800,0 crack=0,800 fold=800,800").exit_code == 0
  })
}

test "a landmark that puts the whole set in line is left out" with scenarios {
  sightings = "hole=300,110000 fold=805,800 tear=5,0 dust=795,0 crack=-5,800"
  with_tolerance(() => {
    expect run_command("grid reload --any-miss {sightings}").stderr.contains("new positions lie")
    expect run_command("grid reload {sightings}") == printed([
      "load 3: rotated 0.00 degrees, scaled by 1.0000 to 1.0000",
      "landmark        miss",
      "hole      108900.000",
      "fold           5.000",
      "tear           5.000",
      "dust           5.000",
      "crack          5.000",
      "Left out of the fit: hole",
    ])
  })
}

test "a landmark that flattens the whole set is left out" with scenarios {
  sightings = "hole=300,-740 tear=0,0 dust=800,0 crack=0,800 fold=800,800"
  with_tolerance(() => {
    expect run_command("grid reload --any-miss {sightings}").stderr.contains("flatten")
    expect run_command("grid reload {sightings}").stdout.ends_with("\nLeft out of the fit: hole\n")
  })
}

test "a name that's left out can't add a line to the report" {
  var grid = Registry.new(), sightings = List<Sighting>()
  for (name, x, y) in [("a\nb", 4, 5), ("c", 0, 0), ("d", 9, 0), ("e", 0, 9), ("f", 9, 9)] {
    position = Point { x: Microns(x), y: Microns(y) }
    grid.add(:landmark, name, "A1", position)
    sightings.push(Sighting { name, position })
  }

  grid.set_tolerance(0.001)
  sightings[0].position.x += 1
  expect report.fit(grid.reload(sightings), 2).ends_with("\nLeft out of the fit: a\u{fffd}b\n")
}

test "a landmark that mirrors the whole set isn't left out" with scenarios {
  command = each("reload", "refit", "refit --unmoved", "reload --any-miss")
  sightings = "hole=300,-11000 tear=5,0 dust=795,0 crack=-5,800 fold=805,800"
  with_tolerance(() => expect_refusal("{command} {sightings}", mirrored, load: 2))
}

test "an upside-down grid is refused, though it fits without one landmark" with scenarios {
  sightings = "tear=0,0 dust=800,0 hole=200,0 pit=400,42.5 crack=0,-800"
  with_corners(["landmark hole A3 200 0", "landmark pit A5 400 42.5", "tolerance 5"], () => {
    expect_refusal("reload {sightings}", mirrored)
  })
}

test "scales of exactly 0.98 and 1.02 are accepted" with scenarios {
  with_tolerance(() => {
    expect run_command("grid reload tear=0,0 dust=0,816 crack=-784,0 fold=-784,816") == printed([
      "load 3: rotated 90.00 degrees, scaled by 0.9800 to 1.0200",
      "landmark   miss",
      "tear      0.000",
      "dust      0.000",
      "crack     0.000",
      "fold      0.000",
    ])
  })
}

test "a scale beyond those is refused, ahead of the check for a move" with scenarios {
  command = each("reload", "refit", "refit --unmoved")
  sightings = each(
    // These scales would be printed as 1.0200 and 0.9800.
    "tear=0,0 dust=0,816.001 crack=-800,0 fold=-800,816.001",
    "tear=0,0 dust=0,800 crack=-783.999,0 fold=-783.999,800",
    // Here hole is the sole suspect.
    "tear=0,0 dust=0,816.001 crack=-800,0 fold=-800,816.001 hole=-1100,900",
    // This stretches the diagonals, and hardly changes a side.
    "tear=0,0 dust=800,17 crack=17,800 fold=817,817",
    // This was typed in millimeters.
    "tear=0,0 dust=0.8,0 crack=0,0.8 fold=0.8,0.8",
  )

  with_tolerance(() => expect_refusal("{command} {sightings}", stretched, load: 2))
}

test "a fit that stretches the grid to meet a wrong sighting is refused" with scenarios {
  sightings = "tear=0,0 dust=800,0 pit=400,50 crack=85,800"
  with_corners(["landmark pit A5 400 50", "tolerance 5"], () => {
    expect_refusal("reload {sightings}", stretched)
  })
}

test "--any-miss makes one fit as if there were no tolerance" with scenarios {
  command = each("reload", "refit", "refit --unmoved")
  sightings = each(
    "tear=5.001,0 dust=794.999,0 crack=-5.001,800 fold=805.001,800",
    "tear=100,50 dust=900,50 crack=100,850 fold=985,850 pit=500,450 hole=400,1150",
    "tear=100,50 dust=900,50 crack=100,850",
    "tear=100,50 dust=900,50",
    "tear=0,0 dust=-800,0 crack=0,800",
  )

  with_tolerance(() => {
    write_file("plain", read_file("grid") else panic("the grid was just made"))
    expect run_command("plain tolerance off").exit_code == 0
    expect run_command("grid {command} --any-miss {sightings}")
      == run_command("plain {command} {sightings}")
    expect run_command("plain tolerance 5").exit_code == 0
    expect read_file("grid") == read_file("plain")
  })
}

test "--any-miss accepts a stretched fit, which stays usable under the tolerance" with scenarios {
  sightings = "tear=0,0 dust=0,840 crack=-800,0 fold=-800,840"
  with_corners(["tolerance 5", "reload tear=0,0 dust=0,816 crack=-784,0 fold=-784,816"], () => {
    expect run_command("grid refit --any-miss {sightings}") == printed([
      "load 2: rotated 90.00 degrees, scaled by 1.0000 to 1.0500",
      "landmark   miss",
      "tear      0.000",
      "dust      0.000",
      "crack     0.000",
      "fold      0.000",
    ])
    expect run_command("grid locate cell")
      == printed(["name  kind  square         x        y", "cell  spot  D3      -310.500  262.500"])
  })
}

// Undoing a reload.

test "after an undo, every command works in the load before" with scenarios {
  with_tolerance(() => {
    expect run_command("grid tolerance off").exit_code == 0
    expect run_command("grid reload {turned}").exit_code == 0
    expect run_command("grid undo") == back_in(2, turned)
    expect run_command("grid locate cell virus") == printed([
      "name   kind  square        x        y",
      "cell   spot  D3      350.000  360.000",
      "virus  spot  G7      700.000  600.000",
    ])
    expect_refusal("refit {turned}", seems_moved)
    expect run_command("grid refit tear=102,50 dust=902,50 crack=102,850 fold=902,850")
      == exact_fit(2, "0.00")
    expect run_command("grid reload {turned}") == exact_fit(3, "90.00")
  })
}

test "undo stops at the first load, where landmarks can be added again" with scenarios {
  with_reloaded_grid(() => {
    expect run_command("grid reload a=7,0 b=107,0 d=7,100").exit_code == 0
    expect run_command("grid undo") == back_in(2, "a=7.000,0.000 b=107.000,0.000 d=7.000,100.000")
    expect run_command("grid undo") == back_in(1, "a=0.000,0.000 b=0.000,-100.000 d=100.000,0.000")
    expect_refusal("undo", "there's no reload to take back")
    expect run_command("grid landmark chip B7 600 100") == printed(["landmark noted in load 1"])
  })
}

test "a reload and an undo leave the file and the predictions as they were" with scenarios {
  (option, fold) = each(("", ""), ("--any-miss", " fold=-675.000,785.000"))
  dropped = "tear=40.000,-15.000 dust=40.000,785.000 crack=-760.000,-15.000{fold}"
    + " pit=-360.000,385.000 hole=-1060.000,285.000"
  with_tolerance(() => {
    before = (read_file("grid"), run_command("grid locate"))
    expect run_command("grid reload {option} {fold_is_wrong}").exit_code == 0
    expect run_command("grid undo") == back_in(2, dropped)
    expect (read_file("grid"), run_command("grid locate")) == before
  })
}

test "an undo that would lose a spot is refused" with scenarios {
  reason = "the spot cell was noted after this reload, and would be lost"
  with_late_spot(() => expect_refusal("undo", reason))
}

test "undo takes no operands" with scenarios {
  operands = each("2", "-1", "''", "a=0,0", "--unmoved", "--any-miss")
  with_reloaded_grid(() => {
    before = read_file("grid")
    expect run_command("grid undo {operands}").exit_code == 2
    expect read_file("grid") == before
  })
}

test "an undo after a refused reload shows the real load that it drops" with scenarios {
  with_corners(["reload tear=40,-15 dust=40,785 crack=-760,-15"], () => {
    expect run_command("grid reload tear=40,-15 dust=40,785").exit_code == 1
    expect run_command("grid undo") == printed([
      "back in load 1",
      "Dropped: tear=40.000,-15.000 dust=40.000,785.000 crack=-760.000,-15.000",
      "If the grid has moved since load 1, note nothing until a reload is accepted.",
    ])
  })
}

test "undo shows the sightings that were stored, in their order" with scenarios {
  sightings = "hole=300,110000 fold=805,800 tear=5,0 dust=795,0 crack=-5,800"
  with_tolerance(() => {
    expect run_command("grid reload {sightings}").exit_code == 0
    expect run_command("grid undo")
      == back_in(2, "fold=805.000,800.000 tear=5.000,0.000 dust=795.000,0.000 crack=-5.000,800.000")
  })
}

test "undo shows a name with a space as it is, and keeps the tolerance" with scenarios {
  commands: List<Str> = [
    "landmark 'big tear' A1 0 0",
    "landmark dust A9 800 0",
    "landmark crack J1 0 800",
    "reload 'big tear=10,20' dust=810,20 crack=10,820",
    "tolerance 2.5",
  ]

  with_landmarks(0, commands, () => {
    expect run_command("grid undo")
      == back_in(1, "big tear=10.000,20.000 dust=810.000,20.000 crack=10.000,820.000")
    expect run_command("grid tolerance") == printed(["tolerance 2.500"])
  })
}

test "a dropped name isn't quoted, and can't add a line" with scenarios {
  noted: List<Str> = ["landmark 'a\nb' A1 0 0", "landmark 'c d' A9 9 0", "landmark -- -e=f J1 0 9"]
  with_landmarks(0, noted + ["reload -- 'a\nb=1,0' 'c d=10,0' -e=f=1,9"], () => {
    expect run_command("grid undo")
      == back_in(1, "a\u{fffd}b=1.000,0.000 c d=10.000,0.000 -e=f=1.000,9.000")
  })
}

test "what undo prints is enough to put back the load that it dropped" (
  reloaded: Sighted,
  refitted: Sighted?,
  any_miss: Bool,
) with scenarios {
  option = if any_miss { "--any-miss" } else { "" }
  with_tolerance(() => {
    expect run_command("grid reload {option} {reloaded.operands()}").exit_code == 0
    if refitted is some(again) {
      expect run_command("grid refit {option} {again.operands()}").exit_code == 0
    }

    before = (read_file("grid"), run_command("grid locate"))
    (_, rest) = run_command("grid undo").stdout.cut_text("\nDropped: ")
    (dropped, _) = (rest else panic("undo didn't show what it dropped")).cut('\n')
    expect run_command("grid reload --any-miss {dropped}").exit_code == 0
    expect (read_file("grid"), run_command("grid locate")) == before
  })
}

// Commands that run at once, or are cut short.

test "two commands at once act as if one ran after the other" with scenarios {
  first = each(Writer.all)
  second = each(Writer.all)
  with_grid_for(first, () => check_concurrent(first.arguments, second.arguments))
}

test "a refused reload takes turns with another command" with scenarios {
  other = each(Writer.all)
  with_grid(() => check_concurrent("grid reload a=0,0 b=100,0 e=0,100", other.arguments))
}

test "a reload uses the tolerance that holds in its turn" with scenarios {
  with_tolerance(() => check_concurrent("grid reload {fold_is_wrong}", "grid tolerance off"))
}

test "whatever fails, the registry is the old one or the new one" with scenarios {
  writer = each(Writer.all)
  reads: List<Text> = ["grid list", "grid locate"]
  with_grid_for(writer, () => check_all_or_nothing(writer.arguments, reads: reads))
}
