fn point(x: Microns, y: Microns) -> Point { Point { x, y } }

fn sample() -> Registry {
  var grid = Registry.new()
  grid.add(:landmark, "a", "A1", point(0, 0))
  grid.add(:landmark, "b", "A9", point(100, 0))
  grid.add(:landmark, "c", "J9", point(100, 100))
  grid.add(:landmark, "d", "J1", point(0, 100))
  grid.add(:spot, "cell", "D3", point(30, 40))
  grid
}

// Sees every landmark of the sample where `move` takes it.
fn sight(move: fn(Point) -> Point) -> List<Sighting> {
  var sightings = List<Sighting>()
  for name, mark in sample().marks {
    if mark.kind == :landmark {
      sightings.push(Sighting { name, position: move(mark.position) })
    }
  }

  sightings
}

test "a mark is stored as it was noted, with its load" {
  var grid = sample()
  _ = grid.reload(sight(at => point(-at.y, at.x)))
  grid.add(:spot, "late", "B2", point(1, 2))
  expect grid.marks["cell"] == Mark { kind: :spot, square: "D3", position: point(30, 40), load: 1 }
  expect grid.marks["late"] == Mark { kind: :spot, square: "B2", position: point(1, 2), load: 2 }
}

test "a name can't be used again" {
  var grid = sample()
  expect grid.add(each(Kind.all), each("a", "cell"), "B2", point(1, 2)) fails :name_taken(_)
  expect grid == sample()
}

test "a landmark can't be added after a reload" {
  var grid = sample()
  _ = grid.reload(sight(at => at))
  expect grid.add(:landmark, "e", "B2", point(1, 2)) fails :late_landmark
}

test "a fit reports each landmark's miss, in the order given" {
  var grid = sample(), sightings = sight(at => at).reversed()
  sightings[0].position = point(12, 116)
  misses = grid.reload(sightings).misses
  expect misses[0] == Miss { name: "d", seen: point(12, 116), predicted: point(9, 112) }
  expect misses.map(miss => "{miss.name} {miss.distance()}") == ["d 5", "c 5", "b 5", "a 5"]
}

test "a refused reload changes nothing" {
  var grid = sample()
  good = sight(at => at)
  stranger = Sighting { name: each("cell", "nobody"), position: point(30, 40) }
  expect grid.reload(good[..2]) fails Refusal.too_few(2)
  expect grid.reload(sight(at => point(at.x, 0))) fails Refusal.sightings_in_line
  expect grid.reload(sight(at => point(at.y, at.x))) fails Refusal.mirrored
  expect grid.reload(good + [good[1]]) fails Problem.sighted_twice("b")
  expect grid.reload(good + [stranger]) fails Problem.not_a_landmark(_)
  expect grid == sample()
}

test "a fit that puts a landmark beyond the largest number is refused" {
  var grid = sample()
  var sightings = sight(at => point(at.x * 90_000_000_000_000, at.y * 90_000_000_000_000))
  sightings[0].position.x = 4_000_000_000_000_000
  expect grid.reload(sightings) fails Problem.out_of_range("b")
  expect grid == sample()
}

test "a spot is where it was noted until the grid is reloaded" {
  var grid = sample()
  expect grid.locate("cell") == point(30, 40)
  expect grid.locate("nobody") fails :no_such_mark("nobody")
  _ = grid.reload(sight(at => point(500 - at.y, at.x))[..3])
  expect grid.locate("cell") == point(460, 30)
  expect grid.locate("d") == point(400, 0)
}

test "a refit mends the spots that were noted under a bad fit" {
  var grid = sample(), mistyped = sight(at => point(-at.y, at.x))
  expect grid.refit(mistyped) fails Problem.never_reloaded
  mistyped[1].position.y += 20
  _ = grid.reload(mistyped)
  grid.add(:spot, "late", "B2", point(-20, 10))
  _ = grid.refit(sight(at => point(-at.y, at.x)))
  expect grid.load() == 2
  expect grid.locate("late") == point(-20, 10)
  expect grid.refit(sight(at => point(at.y, at.x))) fails Refusal.mirrored
  _ = grid.reload(sight(at => at))
  expect grid.locate("late") == point(10, 20)
}

test "a refit needs two landmarks that stayed, once its load has a spot, unless it's unmoved" {
  var grid = sample()
  _ = grid.reload(sight(at => at))
  has_spot = each(false, true)
  if has_spot { grid.add(:spot, "late", "B2", point(20, 10)) }
  before = copy grid

  stayed = each(0..=4)
  var sightings = sight(at => at)
  for at in stayed..4 { sightings[at].position.x += 5.001 }
  sightings.reverse()

  unmoved = each(false, true)
  if has_spot and stayed < 2 and not unmoved {
    expect grid.refit(sightings, unmoved) fails Problem.seems_moved
    expect grid == before
  } else {
    _ = grid.refit(sightings, unmoved)
    expect grid.reloads == [sightings]
  }
}

test "each undo takes back one reload, even a refitted one, until none is left" {
  var grid = sample()
  _ = grid.reload(sight(at => point(at.x + 7, at.y)))
  _ = grid.refit(sight(at => point(at.x + 9, at.y)))
  second_load = copy grid
  _ = grid.reload(sight(at => point(-at.y, at.x)))
  if each(false, true) { _ = grid.refit(sight(at => at)) }

  grid.undo()
  expect grid == second_load
  expect grid.locate("cell") == point(39, 40)
  grid.undo()
  expect grid.undo() fails :nothing_to_undo
  expect grid == sample()
}

test "undo goes back to a load that has a spot, and no further" {
  var grid = sample()
  _ = grid.reload(sight(at => point(-at.y, at.x)))
  grid.add(:spot, "late", "B2", point(1, 2))
  grid.add(:spot, "later", "B2", point(3, 4))
  before = copy grid
  _ = grid.reload(sight(at => at))
  grid.undo()
  expect grid.undo() fails :would_lose_spot("late")
  expect grid == before
}

test "undo keeps the latest tolerance, and goes back to a fit that doesn't meet it" {
  var grid = sample()
  _ = grid.reload(sight(at => point(at.x + 7, at.y))[..3])
  grid.set_tolerance(9)
  _ = grid.reload(sight(at => at))
  latest: Tolerance? = each(some(5), none)
  grid.set_tolerance(latest)
  grid.undo()
  expect grid.tolerance == latest
  expect grid.locate("cell") == point(37, 40)
}

test "noisy reloads leave no trace in a later prediction" (noises: List<[i8; 4]>) {
  var grid = sample()
  for noise in noises {
    var sightings = sight(at => at)
    for at, error in noise { sightings[at].position.x += Microns.units(Int(error) * 100) }
    _ = grid.reload(sightings)
  }

  _ = grid.reload(sight(at => point(at.x + 1, at.y)))
  expect grid.locate("cell") == point(31, 40)
}

// Turns a point so that the x axis points along (cosine, sine).
fn turned(at: Point, cosine: Int, sine: Int, length: Int) -> Point {
  point(
    Microns.units((at.x.units * cosine - at.y.units * sine) / length),
    Microns.units((at.x.units * sine + at.y.units * cosine) / length),
  )
}

test "a later spot is found to the nearest nanometer" {
  var grid = sample()
  _ = grid.reload(sight(at => turned(at, -4, 3, 5)))
  grid.add(:spot, "late", "B2", point(-667.848, -96.821))
  _ = grid.reload(sight(at => turned(at, 117, 44, 125)))

  // It's really at 277.3956176, 615.1804032.
  expect grid.locate("late") == point(277.396, 615.180)
}

test "a later spot stays put if the landmarks do, whatever their scale" {
  var grid = sample()
  sightings = sight(at => point(at.x * 1000, at.y * 1000))
  _ = grid.reload(sightings)
  grid.add(:spot, "late", "B2", point(1.499, 2.499))
  _ = grid.reload(sightings)
  expect grid.locate("late") == point(1.499, 2.499)
}

// A model of the microscope: how the grid really sits on the stage.
data Pose { quarter_turns: u8 = 0, x: i16 = 0, y: i16 = 0 }

fn Pose.stage_position(self, on_grid: Point) -> Point {
  var at = on_grid
  for _ in 0..@quarter_turns % 4 { at = point(-at.y, at.x) }
  point(at.x + Microns(@x), at.y + Microns(@y))
}

type Step = note(i16, i16) | reload(Pose) | upside_down(Pose) | undo

test "every spot is found where it really is, whenever it was noted" (steps: List<Step>) {
  var grid = sample(), pose = Pose {}, on_grid = Map<Text, Point>()
  var can_return_to = List<Pose>()
  for at, step in steps {
    match step {
      :note(x, y) => {
        place = point(Microns(x), Microns(y))
        on_grid["spot {at}"] = place
        grid.add(:spot, "spot {at}", "B2", pose.stage_position(place))
        can_return_to.clear()
      }
      :reload(next) => {
        can_return_to.push(pose)
        pose = next
        _ = grid.reload(sight(place => next.stage_position(place)))
      }
      :upside_down(next) => {
        flipped = sight(place => next.stage_position(point(-place.x, place.y)))
        expect grid.reload(flipped) fails Refusal.mirrored
      }
      :undo => if can_return_to.pop() is some(earlier) {
        pose = earlier
        grid.undo()
      } else if grid.load() == 1 {
        expect grid.undo() fails :nothing_to_undo
      } else {
        expect grid.undo() fails :would_lose_spot(_)
      }
    }
  }

  for name, place in on_grid { expect grid.locate(name) == pose.stage_position(place) }
}

test "a refit in place of a reload never leaves a spot more than 5 micrometers off" (
  pose: Pose,
  quarter_turns: u8,
  shift: [i8; 2],
) {
  // The shift is in steps of 0.1, so that many are near the limit.
  next = Pose { ..pose, quarter_turns: each(pose.quarter_turns, quarter_turns) }
  nudge = point(Microns.units(Int(shift[0]) * 100), Microns.units(Int(shift[1]) * 100))
  var grid = sample()
  _ = grid.reload(sight(place => pose.stage_position(place)))
  grid.add(:spot, "late", "B2", pose.stage_position(point(20, 70)))

  moved = sight(place => next.stage_position(point(place.x + nudge.x, place.y + nudge.y)))
  _ = grid.refit(moved) catch _ { grid.reload(moved) }
  really_at = next.stage_position(point(nudge.x + 20, nudge.y + 70))
  expect grid.locate("late").distance_to(really_at) <= 5.0
}

// A grid with a tolerance of 5, and its landmarks, "0" and up, sighted just where they were noted.
fn tolerant(places: [Point]) -> (Registry, List<Sighting>) {
  var grid = Registry.new(), sightings = List<Sighting>()
  for at, position in places {
    grid.add(:landmark, "{at}", "A1", position)
    sightings.push(Sighting { name: "{at}", position })
  }

  grid.set_tolerance(5)
  (grid, sightings)
}

fn corners() -> List<Point> { [point(0, 0), point(800, 0), point(0, 800), point(800, 800)] }

test "a wrong landmark is named, and what's stored is as if it weren't given" (pose: Pose) {
  (start, unmoved) = tolerant(corners() + [point(400, 400), point(300, 1100)])
  var sightings =
    unmoved.map(was => Sighting { ..was, position: pose.stage_position(was.position) })
  wrong = each(0..6)
  error: Microns = each(85, -10_000)
  sightings[wrong].position.x += error

  var grid = copy start, expected = copy start

  // The larger error can mirror the whole set.
  if error == -10_000 and start.fit(sightings, any_miss: true) fails Refusal.mirrored {
    expect grid.reload(sightings) fails Refusal.mirrored
    expect grid == start
    return
  }

  fit = grid.reload(sightings)
  expect fit.left_out == sightings[wrong].name
  expect fit.misses[wrong].seen.x - fit.misses[wrong].predicted.x == error
  expect expected.reload(sightings[..wrong] + sightings[wrong + 1..]).left_out is none
  expect grid == expected
  expect grid.refit(sightings) == fit
  expect grid == expected
}

test "several suspects are named, though a refit with no reload is refused first" {
  (start, good) = tolerant(corners() + [point(400, 400)])
  var grid = copy start, sightings = good
  sightings[3].position.x += 85
  expect grid.reload(sightings) fails Problem.several_suspects(["0", "3"])
  expect grid.refit(sightings[..each(3, 5)]) fails Problem.never_reloaded
  expect grid == start
}

test "a mirror image is refused as one, though it has several suspects" {
  (grid, good) =
    tolerant([point(0, 200), point(400, 100), point(0, 0), point(0, 300), point(200, 0)])
  var sightings = good
  sightings[4].position = point(500, 700)
  expect find_suspects(grid.marks, sightings, 5) == ["1", "4"]
  expect grid.fit(sightings) fails Refusal.mirrored
}

test "nothing is left out of a fit that meets the tolerance, even if the others barely check it" {
  (grid, good) = tolerant(corners() + [point(9000, 9000)])
  var sightings = good
  sightings[4].position.x += 85
  expect grid.fit(sightings).left_out is none
}

test "the scales play no part in finding suspects" {
  // Without "2", the others fit as they were. Without "3", they fit with a stretch of 5%.
  (grid, good) = tolerant(corners() + [point(400, 0)])
  var sightings = good
  sightings[2].position.x += 85
  expect grid.fit(sightings) fails Problem.several_suspects(["2", "3"])

  // Nor is a landmark left out to mend the scales of a fit that meets the tolerance.
  (bent, exact) =
    tolerant([point(0, 0), point(800, 0), point(400, 45), point(200, 0), point(0, 800)])
  sightings = exact
  sightings[4].position.x += 85
  expect bent.fit(sightings[..4]).left_out is none
  expect bent.fit(sightings) fails Problem.stretched
}

test "a sole suspect is refused if its miss can't be reported" {
  (grid, _) = tolerant(corners() + [point(Microns.units(Int.max_value()), 0)])
  seen = corners().map(at => point(at.x + 1, at.y)) + [point(400, 400)]
  sightings = List.filled_by(5, at => Sighting { name: "{at}", position: seen[at] })
  expect grid.fit(sightings) fails Problem.out_of_range("4")
}

test "a registry reads back as it was saved" (
  name: Label,
  square: Label,
  position: Point,
  tolerance: Tolerance?,
) {
  var grid = sample()
  _ = grid.reload(sight(at => point(-at.y, at.x)))
  grid.set_tolerance(tolerance)
  grid.add(:spot, "spot {name}", square, position)
  expect Registry.from_json(grid.to_json()) == grid
}

test "a damaged registry is refused" {
  var grid = sample()
  _ = grid.reload(sight(at => point(at.x + 7, at.y)))
  (good, bad) = each(
    (`"load":1}}`, `"load":3}}`),
    (`"load":1}}`, `"load":0}}`),
    (`"load":1},"b"`, `"load":2},"b"`),
    (`"name":"a"`, `"name":"cell"`),
    (`"x":107`, `"x":-107`),
    (`"cell":`, `"a":`),
    (`"reloads"`, `"extra":1,"reloads"`),
    (`"reloads"`, `"tolerance":0,"reloads"`),
    (`"reloads"`, `"tolerance":-5,"reloads"`),
    (`]]}`, `]`),
  )

  expect Registry.from_json(grid.to_json().replace(good, bad)) fails Damaged { .. }
}

test "a changed byte never leads to a panic" (position: u16, byte: u8) {
  var grid = sample()
  _ = grid.reload(sight(at => at))
  grid.add(:spot, "late", "B2", point(1, 2))
  _ = grid.reload(sight(at => point(-at.y, at.x)))
  var saved = grid.to_json().into_bytes()
  saved[Int(position) % saved.size] = byte
  read_back = Registry.from_json(saved) catch _ { return }
  for name, _ in read_back.marks { _ = read_back.locate(name) }
}

test "a prediction beyond the largest number is refused" {
  var grid = sample()
  grid.add(:spot, "far", "B2", point(Microns.units(Int.max_value()), 0))
  _ = grid.reload(sight(at => point(at.x + 1, at.y)))
  expect grid.locate("far") fails :out_of_range("far")
}
