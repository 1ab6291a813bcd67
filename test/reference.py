#!/usr/bin/env python3
"""Compares the built program with a plain least-squares solver, on noisy reloads of small grids
and of one that's far larger than any real one, and on mistaken ones under a tolerance."""
import json
import math
import os
import random
import subprocess
import time
from decimal import Decimal, getcontext
from fractions import Fraction
from statistics import covariance

getcontext().prec = 60
random.seed(1)

# Refits have a generator of their own, so that changing them leaves the grids and reloads as they
# are. Those have to include a grid that's too straight, and every outcome under a tolerance.
refit_noise = random.Random(2)


def run(*arguments, refusal=None):
    command = [os.environ["PROGRAM"], "grid.json", *arguments]
    result = subprocess.run(command, capture_output=True, text=True)
    expected = (1, "".join(f"revisit: {line}\n" for line in refusal)) if refusal else (0, "")
    assert (result.returncode, result.stderr) == expected, result.stderr
    return [line.split() for line in result.stdout.splitlines()]


def is_too_straight(positions):
    """Compares the standard deviations along the two principal axes."""
    xs, ys = zip(*positions)
    xx, xy, yy = covariance(xs, xs), covariance(xs, ys), covariance(ys, ys)
    gap = math.hypot(xx - yy, 2 * xy)
    return math.sqrt(xx + yy + gap) >= 20 * math.sqrt(xx + yy - gap)


def solve(originals, targets):
    """Solves the normal equations for one coordinate by Gauss-Jordan elimination."""
    data = [(x, y, 1, target) for (x, y), target in zip(originals, targets)]
    rows = [[Fraction(sum(item[i] * item[j] for item in data)) for j in range(4)] for i in range(3)]
    for i in range(3):
        rows[i] = [value / rows[i][i] for value in rows[i]]
        for other in {0, 1, 2} - {i}:
            rows[other] = [a - rows[other][i] * b for a, b in zip(rows[other], rows[i])]
    return [row[3] for row in rows]


def original_position(fit, position):
    """Returns the position in the first load that a fit takes to this one, with no rounding."""
    (a, b, shift_x), (c, d, shift_y) = fit
    x, y = position[0] - shift_x, position[1] - shift_y
    original_y = (y - c * x / a) / (d - c * b / a)
    return (x - b * original_y) / a, original_y


def describe(fit):
    """Returns the rotation and the scales, from the polar decomposition of the linear map."""
    (a, b, _), (c, d, _) = fit
    xx, xy, yy = a * a + c * c, a * b + c * d, b * b + d * d
    gap = math.hypot(xx - yy, 2 * xy)
    least, most = (math.sqrt((xx + yy + sign * gap) / 2) for sign in (-1, 1))

    # The rotation is the map times the inverse of its stretch, of which this is a positive multiple.
    stretch_xy, stretch_yy = xy, yy + a * d - b * c
    angle = math.atan2(c * stretch_yy - d * stretch_xy, a * stretch_yy - b * stretch_xy)
    degrees = round(math.degrees(angle) * 100) / 100
    return f"rotated {degrees:.2f} degrees, scaled by {least:.4f} to {most:.4f}"


def scatter(prefix, count):
    """Returns named positions, in nanometers, across a 3 mm grid."""
    return {
        f"{prefix}{i}": tuple(random.randint(-1_500_000, 1_500_000) for _ in "xy")
        for i in range(count)
    }


def sight_after_a_move(positions):
    """Turns the grid by a random angle, shifts it, and returns noisy sightings of the positions."""
    angle = random.uniform(-math.pi, math.pi)
    cos, sin = math.cos(angle), math.sin(angle)
    return [
        (round(random.gauss(x * cos - y * sin + 90_000, 800)),
         round(random.gauss(x * sin + y * cos - 40_000, 800)))
        for x, y in positions
    ]


def operands_for(names, positions):
    return [f"{name}={x / 1000},{y / 1000}" for name, (x, y) in zip(names, positions)]


def check_refit(names, seen):
    """Measures the landmarks again, in a load that has a spot, and returns the new sightings. The
    noise leaves about two of them within 5 micrometers, however many there are."""
    reach = round(3000 * math.sqrt(len(seen)))
    again = [tuple(value + refit_noise.randint(-reach, reach) for value in at) for at in seen]
    operands = operands_for(names, again)
    if sum(math.dist(was, now) <= 5000 for was, now in zip(seen, again)) >= 2:
        run("refit", *operands)
    else:
        reason = "the grid seems to have moved: use reload, or refit --unmoved if it hasn't"
        run("refit", *operands, refusal=[f"refused: {reason}"])
        run("refit", "--unmoved", *operands)
    return again


def write_grid(landmarks, spots):
    marks = {
        name: {"kind": kind, "square": "A1", "position": {"x": x / 1000, "y": y / 1000}, "load": 1}
        for kind, group in [("landmark", landmarks), ("spot", spots)]
        for name, (x, y) in group.items()
    }
    with open("grid.json", "w") as file:
        json.dump({"marks": marks, "reloads": []}, file)


def check(landmark_count, spot_count):
    landmarks, spots = scatter("l", landmark_count), scatter("s", spot_count)
    write_grid(landmarks, spots)
    for load in range(2, 5):
        seen = sight_after_a_move(landmarks.values())
        fit = [solve(landmarks.values(), targets) for targets in zip(*seen)]
        expected = {
            name: [round(a * x + b * y + c) for a, b, c in fit]
            for name, (x, y) in {**landmarks, **spots}.items()
        }

        operands = operands_for(landmarks, seen)
        if is_too_straight(landmarks.values()):
            reason = "the landmarks' original positions lie on or near one line"
            reminder = "still in load 1: note nothing until a reload is accepted"
            run("reload", *operands, refusal=[f"refused: {reason}", reminder])
            continue

        report = run("reload", *operands)
        assert " ".join(report[0]) == f"load {load}: {describe(fit)}"
        assert report[2:2 + landmark_count] == [
            [name, f"{math.dist(position, expected[name]) / 1000:.3f}"]
            for name, position in zip(landmarks, seen)
        ]

        # A reload that never happened leaves no trace once it's taken back.
        run("reload", *operands_for(landmarks, landmarks.values()))
        assert run("undo") == [
            f"back in load {load}".split(),
            ["Dropped:", *(f"{name}={x / 1000:.3f},{y / 1000:.3f}" for name, (x, y) in landmarks.items())],
            f"If the grid has moved since load {load}, note nothing until a reload is accepted.".split(),
        ]

        located = {row[0]: [Fraction(cell) * 1000 for cell in row[3:]] for row in run("locate")[1:]}
        assert located == expected

        # Later loads have to find this spot through the inverse of this noisy fit, or its refit.
        [(name, (x, y))] = scatter(f"late{load}-", 1).items()
        run("spot", name, "B2", str(x / 1000), str(y / 1000))
        reason = f"the spot {name} was noted after this reload, and would be lost"
        run("undo", refusal=[f"refused: {reason}"])
        if load == 3:
            fit = [solve(landmarks.values(), targets) for targets in zip(*check_refit(landmarks, seen))]
        spots[name] = original_position(fit, (x, y))


def plain_fit(landmarks, seen, kept):
    """Returns the reason to refuse a fit to those kept, or else every landmark's squared miss."""
    originals, targets = [landmarks[name] for name in kept], [seen[name] for name in kept]
    for positions, which in [(originals, "original"), (targets, "new")]:
        if is_too_straight(positions):
            return f"the landmarks' {which} positions lie on or near one line", None

    fit = [solve(originals, column) for column in zip(*targets)]
    (a, b, _), (c, d, _) = fit
    if is_too_straight([(a, c), (b, d), (-a, -c), (-b, -d)]):
        return "the fit would flatten the grid on or near one line: are two landmarks swapped?", None
    if a * d < b * c:
        return "the landmarks imply a mirror image: did the grid go in upside down?", None
    return None, {
        name: sum((round(p * x + q * y + r) - at) ** 2 for (p, q, r), at in zip(fit, seen[name]))
        for name, (x, y) in landmarks.items()
    }


def tolerant_fit(landmarks, seen, tolerance):
    """Returns the reason to refuse, or else the squared misses and a list of those left out."""
    if len(seen) < 4:
        return f"too few landmarks: a tolerance needs 4, and this has {len(seen)}", None, None
    reason, misses = plain_fit(landmarks, seen, seen)
    if not reason and max(misses.values()) <= tolerance ** 2:
        return None, misses, []
    if reason and "mirror image" in reason:
        return reason, None, None

    suspects = {}
    for name in seen if len(seen) >= 5 else []:
        _, misses = plain_fit(landmarks, seen, [other for other in seen if other != name])
        if misses and [other for other in seen if misses[other] > tolerance ** 2] == [name]:
            suspects[name] = misses

    if len(suspects) == 1:
        return None, *suspects.values(), list(suspects)
    if suspects:
        return f"can't tell which landmark is wrong: {', '.join(suspects)}", None, None
    why = "no one landmark explains it"
    if len(seen) == 4:
        why = "it takes a fifth landmark to tell which is wrong"
    return reason or f"the misses are over {tolerance / 1000:.3f}, and {why}", None, None


def has_plausible_scales(landmarks, seen, kept):
    """Compares the scales of the fit to those kept with 0.98 and 1.02, to 60 digits."""
    originals, targets = [landmarks[name] for name in kept], [seen[name] for name in kept]
    (a, b, _), (c, d, _) = (solve(originals, column) for column in zip(*targets))
    rotating, reflecting = (
        (Decimal(square.numerator) / square.denominator).sqrt() / 2
        for square in [(a + d) ** 2 + (c - b) ** 2, (a - d) ** 2 + (c + b) ** 2]
    )
    return Decimal("0.98") <= rotating - reflecting and rotating + reflecting <= Decimal("1.02")


def check_tolerance(landmark_count, tolerance, errors):
    """Adds each error to a different sighting. Returns how the reload ended, and its seconds."""
    landmarks = scatter("l", landmark_count)
    seen = {name: list(at) for name, at in zip(landmarks, sight_after_a_move(landmarks.values()))}
    for name, error in zip(random.sample(list(seen), len(errors)), errors):
        seen[name][random.randrange(2)] += error

    write_grid(landmarks, {})
    run("tolerance", str(tolerance / 1000))
    reason, misses, left_out = tolerant_fit(landmarks, seen, tolerance)
    if not reason and not has_plausible_scales(landmarks, seen, seen.keys() - left_out):
        reason = ("this fit stretches or shrinks the grid by more than 2%: "
                  "check the sightings, or use --any-miss")
    reminder = "still in load 1: note nothing until a reload is accepted"
    refusal = reason and [f"refused: {reason}", reminder]
    started = time.monotonic()
    report = run("reload", *operands_for(seen, seen.values()), refusal=refusal)
    seconds = time.monotonic() - started
    with open("grid.json") as file:
        reloads = json.load(file)["reloads"]
    if reason:
        assert reloads == []
        return reason, seconds

    rows = [[name, f"{math.sqrt(miss) / 1000:.3f}"] for name, miss in misses.items()]
    assert report[2:] == rows + [f"Left out of the fit: {name}".split() for name in left_out]
    assert reloads == [[
        {"name": name, "position": {"x": x / 1000, "y": y / 1000}}
        for name, (x, y) in seen.items() if name not in left_out
    ]]
    return "left out" if left_out else "all kept", seconds


for count in [*range(3, 13)] + [3] * 30:
    check(count, 20)
check(2000, 50_000)

outcomes = [
    check_tolerance(count, tolerance, errors)[0]
    for count in [3, 4, 5, 5, 6, 9] * 8
    for tolerance in [1000, 5000, 50_000]
    for errors in [[], [8000], [85_000], [85_000, -85_000], [9_000_000], [90_000_000]]
]
for kind in ["all kept", "left out", "too few", "can't tell", "fifth", "no one", "mirror", "flatten",
             "new positions", "stretches"]:
    assert any(kind in outcome for outcome in outcomes), kind

outcome, seconds = check_tolerance(200, 5000, [85_000])
assert outcome == "left out" and seconds < 1, (outcome, seconds)
