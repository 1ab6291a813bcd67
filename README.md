# revisit

A library and a small command that remember spots on a microscope specimen grid, and find them again after the grid is reloaded. You say where a few landmarks are now, and it fits a least-squares affine transform, in exact arithmetic.

## The command
`stet release -o out/revisit` builds it. Each grid has one JSON file. Positions and misses are in micrometers, with up to three decimal places.

    $ revisit grid.json new
    $ revisit grid.json landmark tear A1 0 0
    landmark noted in load 1
    $ revisit grid.json landmark dust A9 800 0
    landmark noted in load 1
    $ revisit grid.json landmark crack J1 0 800
    landmark noted in load 1
    $ revisit grid.json landmark fold J9 800 800
    landmark noted in load 1
    $ revisit grid.json spot cell D3 250 310.5
    spot noted in load 1
    $ revisit grid.json reload tear=40,-15 dust=40,785 crack=840,-15
    revisit: refused: the landmarks imply a mirror image: did the grid go in upside down?
    $ revisit grid.json reload tear=40,-15 dust=40,785 crack=-760,-15 fold=-758,785
    load 2: rotated 89.96 degrees, scaled by 0.9985 to 1.0003
    landmark   miss
    tear      0.500
    dust      0.500
    crack     0.500
    fold      0.500
    $ revisit grid.json locate cell
    name  kind  square         x        y
    cell  spot  D3      -270.299  235.000

- Run `reload` each time the grid goes back in, before you note more spots. Any three or more landmarks will do. A large miss, or a scale far from 1, suggests a mistaken one.
- `refit` takes the same operands, and replaces the current load's fit. Use it to correct a position, or to use more landmarks, while the grid is still in.
- `locate` with no names predicts every spot and landmark. `list` prints them as they were noted.

Landmarks are too straight if their standard deviation along their best line is at least 20 times that across it, in either the original or the new positions.

It exits with 1 for a refusal, with 2 for a bad command line or file, and with 3 if the work was done but its output was lost.

## The library
The package in revisit/ uses no files. Its `Registry` has `add`, `reload`, `refit`, `fit` (which stores nothing), `locate`, `locate_each`, `to_json` and `from_json`. Start from [examples/demo.stet](examples/demo.stet), which `stet build examples/demo.stet -o tmp/demo` builds.

## What's proved
These hold for every call of the library that returns:
- No method of a registry overwrites or loses a spot or a landmark.
- A refused `add`, `reload` or `refit` leaves the registry as it was.
- No affine transform with rational coefficients has a smaller sum of squared misses than an accepted fit.
- Pairs of positions are refused just when they're too few or too straight, or their fit flattens or mirrors the grid, each with its own reason. Landmarks on one line are never accepted, and an accepted transform never mirrors.
- An accepted fit lists every landmark that it was given, with where it was seen and where the transform puts it, to the nearest nanometer.
- A prediction depends on no reload but the latest and the one in which the spot was noted.

## What's only tested
- That `locate` applies the right transforms, and the inverse for a spot that was noted after a reload.
- That the formula for too straight means 20 to 1.
- The distance of a miss, the rotation and the scales.
- Refusing an unknown or repeated landmark, or a prediction that's too large.
- Reading and writing JSON. Each stored reload is checked again whenever a file is read.
- The command: what it prints, that a refusal leaves the file alone, and that crashes and simultaneous runs lose nothing. A script compares it with a separate solver, on up to 52,000 marks.
- That nothing panics.
