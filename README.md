# revisit

A library and a small command that remember spots on a microscope specimen grid, and find them again after the grid is reloaded. You say where a few landmarks are now, and it fits a least-squares affine transform, in exact arithmetic.

## The command
`stet release -o out/revisit` builds it. Each grid has one JSON file. Positions and misses are in micrometers, with up to three decimal places.

    $ revisit grid.json new
    $ revisit grid.json landmark tear A1 0 0
    landmark noted in load 1
    $ revisit grid.json landmark dust A9 800 0
    landmark noted in load 1
    $ revisit grid.json landmark crack J1 0 800
    landmark noted in load 1
    $ revisit grid.json landmark fold J9 800 800
    landmark noted in load 1
    $ revisit grid.json spot cell D3 250 310.5
    spot noted in load 1
    $ revisit grid.json reload tear=40,-15 dust=40,785 crack=840,-15
    revisit: refused: the landmarks imply a mirror image: did the grid go in upside down?
    revisit: still in load 1: note nothing until a reload is accepted
    $ revisit grid.json reload tear=40,-15 dust=40,785 crack=-760,-15 fold=-758,785
    load 2: rotated 89.96 degrees, scaled by 0.9985 to 1.0003
    landmark   miss
    tear      0.500
    dust      0.500
    crack     0.500
    fold      0.500
    $ revisit grid.json locate cell
    name  kind  square         x        y
    cell  spot  D3      -270.299  235.000

- Run `reload` each time the grid goes back in, before you note more spots. Any three or more landmarks will do, and the farther apart the better. A large miss, or a scale far from 1, suggests a mistaken one.
- If a reload is refused, a second line on standard error says to note nothing until one is accepted. A refusal stores nothing, so a mark that's noted anyway counts in the old load, and spoils its own prediction or, if it's a landmark, all of them.
- `refit` takes the same operands, and replaces the current load's fit. Use it to correct a position, or to use more landmarks, while the grid is still in.
- Once a spot has been noted in this load, a refit is refused, as "the grid seems to have moved", unless at least two of its landmarks are at most 5 µm, in a straight line, from the sightings that it would replace. Any other refusal comes first. `refit --unmoved` skips just this check, for when most of those sightings were mistyped.
- A move of 5 µm or less isn't noticed. That's measured at the landmarks, so a slight turn about two that are close together isn't either, though it moves a distant spot by more. Such a refit misplaces the spots noted in this load, as `--unmoved` does after any move.
- `locate` with no names predicts every spot and landmark. `list` prints them as they were noted.

Landmarks are too straight if their standard deviation along their best line is at least 20 times that across it, in either the original or the new positions.

It exits with 1 for a refusal, with 2 for a bad command line or file, and with 3 if the work was done but its output was lost. A closed pipe ends it with 141.

## The library
The package in revisit/ uses no files. Its `Registry` has `add`, `reload`, `refit`, `fit` (which stores nothing), `locate`, `locate_each`, `to_json` and `from_json`. `refit` has the same check for a move, which `unmoved: true` skips. Start from [examples/demo.stet](examples/demo.stet), which `stet build examples/demo.stet -o tmp/demo` builds.

## What's proved
The proofs assume the claims of Stet's own libraries, such as its big integers and JSON. "Too large" means more than a position can hold, which is about 9 million kilometers.

**Keeping what you noted**
- No method of a registry overwrites or loses a spot, a landmark or the sightings of a load that has ended. A method that refuses leaves the registry as it was.
- Unless `refit` is told `unmoved`, no method replaces the sightings of a load that has a spot by ones that agree with them, to within 5 µm, on fewer than two landmarks.
- In any registry, even after more spots are added or it's read by `from_json`, every stored reload still fits.
- `from_json` accepts whatever `to_json` wrote, and gives the same marks and reloads.
- The command writes only by creating a new file or by updating one. The registry that it encodes for an update has every mark that it read, unchanged. Unless the command is `refit --unmoved`, it also keeps the rule above on the sightings of a load that has a spot. Getting those bytes into the file is only tested.

**Accepting and refusing**
- `fit`, `reload` and `refit` accept sightings just when they name different landmarks, there are at least three, they aren't too straight at first or now, and their fit neither flattens nor mirrors the grid, nor gives a landmark too large a position. `refit` also needs an earlier reload and, if its load has a spot and it isn't told `unmoved`, two landmarks that agree with that load's sightings. It only says that the grid seems to have moved if there's no other reason to refuse.
- Too few, too straight, flattened and mirrored are each refused with their own reason, the first that applies. A name is only called unknown or repeated if it is.
- Landmarks on a line, or 20 to 1 or more along one, are never accepted. Those that are called too straight are at least 19.97 to 1.
- An accepted transform never mirrors. With exact measurements, a mirror image is always refused, and a grid that was only turned and shifted never has its fit refused unless the landmarks were too few or too straight to begin with, or a position is too large. `refit` may still refuse that fit because the grid has moved.

**Fitting and finding**
- No affine transform with rational coefficients has a smaller sum of squared misses than an accepted fit.
- An accepted fit lists every landmark that it was given, with where it was seen and where the transform puts it, to the nearest nanometer. The distance between those is only tested.
- `locate` and `locate_each` give a mark from the current load as it was noted. They take an earlier one back to the first load by the inverse of its own load's fit, and then forward by the latest fit, and round only the answer, to the nanometer. They fail only for an unknown name or too large a position.
- `Transform.inverse` exactly undoes any transform that can be undone, which every accepted one can.
- If the grid moved by affine maps and everything was measured exactly, a mark is found where it really is, to the nearest nanometer. That includes a spot noted after a reload. Nothing is proved about how far noisy measurements can put it from there.
- A prediction depends on no reload but the latest and the one in which the spot was noted.
- The library never panics, on any input or file, unless memory runs out.

## What's only tested
- The distance of a miss, the rotation and the scales, which are worked out in floats.
- That the formula for a flattened fit means 20 to 1.
- That malformed JSON is refused, and the wording of each refusal.
- The rest of the command: reading its operands, which method it calls, what it prints, the line after a refused reload, its exit codes and that it doesn't panic. So is that a refusal leaves the file alone, and that crashes and simultaneous runs lose nothing.
- A script compares the command with a separate solver, on noisy reloads and refits of up to 52,000 marks.
