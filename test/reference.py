#!/usr/bin/env python3
"""Compares the built program with a plain least-squares solver, on noisy reloads of small grids
and of one that's far larger than any real one, and on mistaken ones under a tolerance."""
import json
import math
import os
import random
import subprocess
import time
from decimal import Decimal, getcontext
from fractions import Fraction
from statistics import covariance

getcontext().prec = 60
random.seed(1)

# Refits have a generator of their own, so that changing them leaves the grids and reloads as they
# are. Those have to include a grid that's too straight, and every outcome under a tolerance.
refit_noise = random.Random(2)


# The solver, which shares nothing with the program. Positions are in nanometers, `landmarks` and
# `seen` map names to positions, and a fit has a row (per x, per y, shift) for each coordinate.


class Refused(Exception):
    """Holds the reason that the program should give."""


def is_too_straight(positions):
    """Compares the standard deviations along the two principal axes."""
    xs, ys = zip(*positions)
    xx, xy, yy = covariance(xs, xs), covariance(xs, ys), covariance(ys, ys)
    gap = math.hypot(xx - yy, 2 * xy)
    return math.sqrt(xx + yy + gap) >= 20 * math.sqrt(xx + yy - gap)


def solve(originals, targets):
    """Solves the normal equations for one coordinate by Gauss-Jordan elimination."""
    data = [(x, y, 1, target) for (x, y), target in zip(originals, targets)]
    rows = [[Fraction(sum(item[i] * item[j] for item in data)) for j in range(4)] for i in range(3)]
    for i in range(3):
        rows[i] = [value / rows[i][i] for value in rows[i]]
        for other in {0, 1, 2} - {i}:
            rows[other] = [a - rows[other][i] * b for a, b in zip(rows[other], rows[i])]
    return [row[3] for row in rows]


def plain_fit(landmarks, seen):
    """Returns the least-squares fit to all of those seen, or raises Refused."""
    originals, targets = [landmarks[name] for name in seen], list(seen.values())
    for positions, which in [(originals, "original"), (targets, "new")]:
        if is_too_straight(positions):
            raise Refused(f"the landmarks' {which} positions lie on or near one line")

    fit = [solve(originals, column) for column in zip(*targets)]
    (a, b, _), (c, d, _) = fit
    if is_too_straight([(a, c), (b, d), (-a, -c), (-b, -d)]):
        raise Refused("the fit would flatten the grid on or near one line: "
                      "are two landmarks swapped?")
    if a * d < b * c:
        raise Refused("the landmarks imply a mirror image: did the grid go in upside down?")
    return fit


def tolerant_fit(landmarks, seen, tolerance):
    """Returns the fit under a tolerance and a list of those left out, or raises Refused."""
    if len(seen) < 4:
        raise Refused(f"too few landmarks: a tolerance needs 4, and this has {len(seen)}")
    fit, left_out = close_fit(landmarks, seen, tolerance)
    if not has_plausible_scales(fit):
        raise Refused("this fit stretches or shrinks the grid by more than 2%: "
                      "check the sightings, or use --any-miss")
    return fit, left_out


def close_fit(landmarks, seen, tolerance):
    """The part of `tolerant_fit` that judges the misses, and leaves out a sole suspect."""
    try:
        fit = plain_fit(landmarks, seen)
    except Refused as refused:
        reason = str(refused)
        if "mirror image" in reason:
            raise
    else:
        if not missed_by(fit, landmarks, seen, tolerance):
            return fit, []
        why = "no one landmark explains it"
        if len(seen) == 4:
            why = "it takes a fifth landmark to tell which is wrong"
        reason = f"the misses are over {tolerance / 1000:.3f}, and {why}"

    suspects = find_suspects(landmarks, seen, tolerance)
    if len(suspects) > 1:
        raise Refused(f"can't tell which landmark is wrong: {', '.join(suspects)}")
    if not suspects:
        raise Refused(reason)
    [(name, fit)] = suspects.items()
    return fit, [name]


def find_suspects(landmarks, seen, tolerance):
    """Returns each suspect's name, with the fit to the others."""
    suspects = {}
    for name in seen if len(seen) >= 5 else []:
        try:
            fit = plain_fit(landmarks, {other: at for other, at in seen.items() if other != name})
        except Refused:
            continue
        if missed_by(fit, landmarks, seen, tolerance) == [name]:
            suspects[name] = fit
    return suspects


def missed_by(fit, landmarks, seen, tolerance):
    """Returns the names of those that the fit misses by more than the tolerance."""
    misses = squared_misses(fit, landmarks, seen)
    return [name for name, miss in misses.items() if miss > tolerance ** 2]


def squared_misses(fit, landmarks, seen):
    return {
        name: sum((a - b) ** 2 for a, b in zip(predict(fit, landmarks[name]), at))
        for name, at in seen.items()
    }


def has_plausible_scales(fit):
    """Compares the fit's scales with 0.98 and 1.02, to 60 digits."""
    (a, b, _), (c, d, _) = fit
    rotating, reflecting = (
        (Decimal(square.numerator) / square.denominator).sqrt() / 2
        for square in [(a + d) ** 2 + (c - b) ** 2, (a - d) ** 2 + (c + b) ** 2]
    )
    return Decimal("0.98") <= rotating - reflecting and rotating + reflecting <= Decimal("1.02")


def predict(fit, original):
    x, y = original
    return [round(a * x + b * y + c) for a, b, c in fit]


def original_position(fit, position):
    """Returns the position in the first load that a fit takes to this one, with no rounding."""
    (a, b, shift_x), (c, d, shift_y) = fit
    x, y = position[0] - shift_x, position[1] - shift_y
    original_y = (y - c * x / a) / (d - c * b / a)
    return (x - b * original_y) / a, original_y


def describe(fit):
    """Returns the rotation and the scales, from the polar decomposition of the linear map."""
    (a, b, _), (c, d, _) = fit
    xx, xy, yy = a * a + c * c, a * b + c * d, b * b + d * d
    gap = math.hypot(xx - yy, 2 * xy)
    least, most = (math.sqrt((xx + yy + sign * gap) / 2) for sign in (-1, 1))

    # The rotation is the map times the inverse of its stretch, of which this is a positive multiple.
    stretch_xy, stretch_yy = xy, yy + a * d - b * c
    angle = math.atan2(c * stretch_yy - d * stretch_xy, a * stretch_yy - b * stretch_xy)
    degrees = round(math.degrees(angle) * 100) / 100
    return f"rotated {degrees:.2f} degrees, scaled by {least:.4f} to {most:.4f}"


# The simulated microscope.


def scatter(prefix, count):
    """Returns named positions, in nanometers, across a 3 mm grid."""
    return {
        f"{prefix}{i}": tuple(random.randint(-1_500_000, 1_500_000) for _ in "xy")
        for i in range(count)
    }


def sight_after_a_move(landmarks):
    """Turns the grid by a random angle, shifts it, and returns noisy sightings of its landmarks."""
    angle = random.uniform(-math.pi, math.pi)
    cos, sin = math.cos(angle), math.sin(angle)
    return {
        name: [round(random.gauss(x * cos - y * sin + 90_000, 800)),
               round(random.gauss(x * sin + y * cos - 40_000, 800))]
        for name, (x, y) in landmarks.items()
    }


def sight_again(seen):
    """Measures the landmarks again, with noise that leaves about two of them within 5 micrometers,
    however many there are."""
    reach = round(3000 * math.sqrt(len(seen)))
    return {
        name: [value + refit_noise.randint(-reach, reach) for value in at]
        for name, at in seen.items()
    }


# Running the program, and comparing its answers with the solver's.


def run(*arguments, refusal=None):
    command = [os.environ["PROGRAM"], "grid.json", *arguments]
    result = subprocess.run(command, capture_output=True, text=True)
    expected = (1, "".join(f"revisit: {line}\n" for line in refusal)) if refusal else (0, "")
    assert (result.returncode, result.stderr) == expected, result.stderr
    return [line.split() for line in result.stdout.splitlines()]


def write_grid(landmarks, spots):
    marks = {
        name: {"kind": kind, "square": "A1", "position": {"x": x / 1000, "y": y / 1000}, "load": 1}
        for kind, group in [("landmark", landmarks), ("spot", spots)]
        for name, (x, y) in group.items()
    }
    with open("grid.json", "w") as file:
        json.dump({"marks": marks, "reloads": []}, file)


def stored_reloads():
    with open("grid.json") as file:
        return json.load(file)["reloads"]


def operands_for(seen):
    return [f"{name}={x / 1000},{y / 1000}" for name, (x, y) in seen.items()]


def miss_rows(fit, landmarks, seen):
    misses = squared_misses(fit, landmarks, seen)
    return [[name, f"{math.sqrt(miss) / 1000:.3f}"] for name, miss in misses.items()]


def check_refused_reload(seen, reason):
    """This is for a grid in its first load."""
    reminder = "still in load 1: note nothing until a reload is accepted"
    run("reload", *operands_for(seen), refusal=[f"refused: {reason}", reminder])
    assert stored_reloads() == []


def check_reload(landmarks, seen, fit, load):
    report = run("reload", *operands_for(seen))
    assert " ".join(report[0]) == f"load {load}: {describe(fit)}"
    assert report[2:2 + len(seen)] == miss_rows(fit, landmarks, seen)


def check_undo(landmarks, load):
    """Makes a reload that never happened, and takes it back."""
    run("reload", *operands_for(landmarks))
    dropped = [f"{name}={x / 1000:.3f},{y / 1000:.3f}" for name, (x, y) in landmarks.items()]
    warning = f"If the grid has moved since load {load}, note nothing until a reload is accepted."
    assert run("undo") == [f"back in load {load}".split(), ["Dropped:", *dropped], warning.split()]


def check_locate(marks, fit):
    located = {row[0]: [Fraction(cell) * 1000 for cell in row[3:]] for row in run("locate")[1:]}
    assert located == {name: predict(fit, original) for name, original in marks.items()}


def check_late_spot(name, position):
    """Notes a spot, after which its load can't be taken back."""
    run("spot", name, "B2", *(str(value / 1000) for value in position))
    reason = f"the spot {name} was noted after this reload, and would be lost"
    run("undo", refusal=[f"refused: {reason}"])


def check_refit(seen, again):
    """Replaces the sightings of a load that has a spot, with --unmoved if it takes that."""
    operands = operands_for(again)
    if sum(math.dist(seen[name], again[name]) <= 5000 for name in seen) >= 2:
        run("refit", *operands)
    else:
        reason = "the grid seems to have moved: use reload, or refit --unmoved if it hasn't"
        run("refit", *operands, refusal=[f"refused: {reason}"])
        run("refit", "--unmoved", *operands)


def check_grid(landmark_count, spot_count):
    """Follows a grid with no tolerance through three reloads, with a new spot in each."""
    landmarks, spots = scatter("l", landmark_count), scatter("s", spot_count)
    write_grid(landmarks, spots)
    for load in range(2, 5):
        seen = sight_after_a_move(landmarks)
        try:
            fit = plain_fit(landmarks, seen)
        except Refused as reason:
            check_refused_reload(seen, reason)
            continue

        check_reload(landmarks, seen, fit, load)
        check_undo(landmarks, load)
        check_locate({**landmarks, **spots}, fit)

        # Later loads have to find this spot through the inverse of this noisy fit, or its refit.
        [(name, position)] = scatter(f"late{load}-", 1).items()
        check_late_spot(name, position)
        if load == 3:
            again = sight_again(seen)
            check_refit(seen, again)
            fit = plain_fit(landmarks, again)
        spots[name] = original_position(fit, position)


def check_tolerance(landmark_count, tolerance, errors):
    """Adds each error to a different sighting. Returns how the reload ended, and its seconds if it
    was accepted."""
    landmarks = scatter("l", landmark_count)
    seen = sight_after_a_move(landmarks)
    for name, error in zip(random.sample(list(seen), len(errors)), errors):
        seen[name][random.randrange(2)] += error

    write_grid(landmarks, {})
    run("tolerance", str(tolerance / 1000))
    try:
        fit, left_out = tolerant_fit(landmarks, seen, tolerance)
    except Refused as reason:
        check_refused_reload(seen, reason)
        return str(reason), None

    started = time.monotonic()
    report = run("reload", *operands_for(seen))
    seconds = time.monotonic() - started
    last_lines = [f"Left out of the fit: {name}".split() for name in left_out]
    assert report[2:] == miss_rows(fit, landmarks, seen) + last_lines
    assert stored_reloads() == [[
        {"name": name, "position": {"x": x / 1000, "y": y / 1000}}
        for name, (x, y) in seen.items() if name not in left_out
    ]]
    return "left out" if left_out else "all kept", seconds


for count in [*range(3, 13)] + [3] * 30:
    check_grid(count, 20)
check_grid(2000, 50_000)

outcomes = [
    check_tolerance(count, tolerance, errors)[0]
    for count in [3, 4, 5, 5, 6, 9] * 8
    for tolerance in [1000, 5000, 50_000]
    for errors in [[], [8000], [85_000], [85_000, -85_000], [9_000_000], [90_000_000]]
]
for kind in ["all kept", "left out", "too few", "can't tell", "fifth", "no one", "mirror", "flatten",
             "new positions", "stretches"]:
    assert any(kind in outcome for outcome in outcomes), kind

outcome, seconds = check_tolerance(200, 5000, [85_000])
assert outcome == "left out" and seconds < 1, (outcome, seconds)
