# revisit

A library and a small command that remember spots on a microscope specimen grid, and find them again after the grid is reloaded. You say where a few landmarks are now, and it fits a least-squares affine transform, in exact arithmetic.

## The command
`stet release -o out/revisit` builds it. Each grid has one JSON file. Positions and misses are in micrometers, with up to three decimal places.

    $ revisit grid.json new
    $ revisit grid.json landmark tear A1 0 0
    landmark noted in load 1
    $ revisit grid.json landmark dust A9 800 0
    landmark noted in load 1
    $ revisit grid.json landmark crack J1 0 800
    landmark noted in load 1
    $ revisit grid.json landmark fold J9 800 800
    landmark noted in load 1
    $ revisit grid.json spot cell D3 250 310.5
    spot noted in load 1
    $ revisit grid.json reload tear=40,-15 dust=40,785 crack=840,-15
    revisit: refused: the landmarks imply a mirror image: did the grid go in upside down?
    revisit: still in load 1: note nothing until a reload is accepted
    $ revisit grid.json reload tear=40,-15 dust=40,785 crack=-760,-15 fold=-758,785
    load 2: rotated 89.96 degrees, scaled by 0.9985 to 1.0003
    landmark   miss
    tear      0.500
    dust      0.500
    crack     0.500
    fold      0.500
    $ revisit grid.json locate cell
    name  kind  square         x        y
    cell  spot  D3      -270.299  235.000
    $ revisit grid.json undo
    back in load 1
    Dropped: tear=40.000,-15.000 dust=40.000,785.000 crack=-760.000,-15.000 fold=-758.000,785.000
    If the grid has moved since load 1, note nothing until a reload is accepted.

- Run `reload` each time the grid goes back in, before you note more spots. Any three or more landmarks will do, or four under a tolerance, and the farther apart the better. A large miss, or a scale far from 1, suggests a mistaken one.
- If a reload is refused, or `revisit FILE reload` exits with 2 for a bad operand, option or file, a last line on standard error says to note nothing until one is accepted. Neither stores anything, so a mark that's noted anyway counts in the old load, and spoils its own prediction or, if it's a landmark, all of them.
- `refit` takes the same operands, and replaces the current load's fit. Use it to correct a position, or to use more landmarks, while the grid is still in.
- Once a spot has been noted in this load, a refit is refused, as "the grid seems to have moved", unless at least two of its landmarks are at most 5 µm, in a straight line, from the sightings that it would replace. Any other refusal comes first. `refit --unmoved` skips just this check, for when most of those sightings were mistyped.
- A move of 5 µm or less isn't noticed. That's measured at the landmarks, so a slight turn about two that are close together isn't either, though it moves a distant spot by more. Such a refit misplaces the spots noted in this load, as `--unmoved` does after any move.
- `undo` takes back the latest reload, even if it was refitted, and prints the load that the grid is now in. Every command then works in that load, with the fit that it had, and the tolerance stays as you last set it. Run it again to take back the reload before that. A refused reload doesn't count, so an `undo` after one takes back the last that was accepted.
- `undo` also prints the sightings that it drops, which are kept nowhere else. To put that load back, give them straight to `reload --any-miss`. Names aren't quoted, so quote any that your shell would split, and put `--` before the sightings if one starts with a dash. A control character in a name is shown as U+FFFD, so type that name as you noted it.
- `undo` is refused in load 1. It's also refused once a spot has been noted in the current load, since that spot couldn't be found without the load's sightings. If that reload was a mistake, then before the grid moves, run `refit --unmoved` with where the landmarks really are.
- `locate` with no names predicts every spot and landmark. `list` prints them as they were noted.

Landmarks are too straight if their standard deviation along their best line is at least 20 times that across it, in either the original or the new positions.

It exits with 1 for a refusal, with 2 for a bad command line or file, and with 3 if the work was done but its output was lost. A closed pipe ends it with 141.

## A tolerance
`tolerance D` sets the largest miss that you'll accept on this grid, above 0, and keeps it in the file. `tolerance off` removes it, and `tolerance` alone prints it. A grid starts with none, and changing it doesn't affect the fits that are stored. On a grid with six landmarks:

    $ revisit grid.json tolerance 5
    tolerance 5.000
    $ revisit grid.json reload tear=40,-15 dust=40,785 crack=-760,-15 fold=-675,785 pit=-360,385
    revisit: refused: can't tell which landmark is wrong: tear, fold
    revisit: still in load 1: note nothing until a reload is accepted
    $ revisit grid.json reload tear=40,-15 dust=40,785 crack=-760,-15 fold=-675,785 pit=-360,385 hole=-1060,285
    load 2: rotated 90.00 degrees, scaled by 1.0000 to 1.0000
    landmark    miss
    tear       0.000
    dust       0.000
    crack      0.000
    fold      85.000
    pit        0.000
    hole       0.000
    Left out of the fit: fold

- `reload` and `refit` then need at least four landmarks, and a fit that misses none of them by more than D. The distance is compared before it's rounded, and exactly D is within.
- If they imply a mirror image, they're refused as one, just as with no tolerance, even if leaving one out would mend that.
- If five or more have no such fit for another reason, even because they're too straight or flattened, each is left out in turn. One is a *suspect* if the others have such a fit, and it misses that one by more than D.
- A sole suspect is left out, and its sighting isn't stored. It's still a landmark, which `locate` predicts and later fits may use. With several suspects or none, the fit is refused.
- The fit that's left must have both of its scales from 0.98 to 1.02, ends included, before they're rounded. Otherwise it's refused, as "this fit stretches or shrinks the grid by more than 2%". That plays no part in finding suspects.
- A refit's check for a move comes last, and counts only the landmarks that were kept.
- `--any-miss` makes one `reload` or `refit` ignore the tolerance and the limit on its scales, as when only three landmarks survive. It skips no other check, and `--unmoved` skips neither of these.

Its limits:
- Only one landmark is ever left out.
- An error can still pass, most easily with only four landmarks, so sight six or more if you can. The fit bends to meet a landmark that the others barely check, such as one that's far from them, or the only one off their line. That's only noticed if it changes a scale by more than 2%, and 2% is 20 µm in every millimeter. An error that shears the grid can be twice that.
- A grid or a stage whose scale has really changed by more than 2% since the first load needs `--any-miss`.
- The sole suspect can be a good landmark, as when two others are wrong in ways that agree, or the good ones alone are too straight.
- A sighting that's so far off that it mirrors the whole set isn't left out or named. And an upside-down grid can still pass, if wrong sightings keep the whole set from looking like a mirror image.
- The search for suspects takes about 0.1 s for 200 landmarks, and grows with the square of their number.

## The library
The package in revisit/ uses no files. Its `Registry` has `add`, `set_tolerance`, `reload`, `refit`, `undo`, `fit` (which stores nothing), `locate`, `locate_each`, `to_json` and `from_json`. `refit` has the same check for a move, which `unmoved: true` skips. `fit`, `reload` and `refit` keep to the tolerance unless they're given `any_miss: true`. Under one, they fail with `Refusal.mirrored` for a mirror image, and `Problem.stretched` for a scale that's more than 2% from 1. A `Fit`'s `left_out` names the landmark that was left out, and the failure `Problem.several_suspects` lists the suspects. Start from [examples/demo.stet](examples/demo.stet), which `stet build examples/demo.stet -o tmp/demo` builds.

## What's proved
These rules are proved of the library, apart from those under "The command's file". The proofs assume the claims of Stet's own libraries, such as its big integers and JSON.

A *sighting* is where you say that a landmark is after a reload. It's *exact* if it has no error at all, even from rounding. "Too large" means more than a position can hold, which is about 9 million kilometers.

**Keeping what you noted**
- No method of a registry overwrites or loses a spot, a landmark or the sightings of a load that has ended. A method that refuses leaves the registry as it was.
- Only `undo` drops a load. It drops just the current one, and changes nothing else. It's accepted just when there's a reload to take back, and no spot was noted in its load.
- An accepted `reload` can always be undone straight away, which leaves the registry and every prediction as they were before it.
- The sightings that `undo` drops are always accepted if they're given straight back with `any_miss`, which leaves the registry and every prediction as they were before it. Printing them is only tested.
- Once a load has a spot, its sightings can only be replaced by ones that agree with them, to within 5 µm, on at least two landmarks, unless `refit` is told `unmoved`.
- Every stored reload still has a fit, even after more spots are added or the registry is read by `from_json`. That fit needn't meet the tolerance.
- `from_json` accepts whatever `to_json` wrote, and gives the same marks, reloads and tolerance.

**Accepting and refusing**
- With no tolerance, or with `any_miss`, nothing is left out. Sightings then have their fit accepted just when they name three or more landmarks, each once, they aren't too straight at first or now, and the fit doesn't flatten the grid, mirror it or give a landmark too large a position.
- `refit` also needs an earlier reload, and has to pass its check for a move, which counts only the landmarks that were kept. It only says that the grid seems to have moved if there's no other reason to refuse.
- Too few, too straight, flattened and mirrored are each refused with their own reason, the first that applies, unless a tolerance finds fewer than four landmarks, or a suspect in a set that's too straight or flattened. A name is only called unknown or repeated if it is.
- No accepted fit rests on landmarks that are on a line, or 20 to 1 or more along one. Those that are called too straight are at least 19.97 to 1.
- An accepted transform never mirrors. With exact measurements and no tolerance, a mirror image is always refused, and a grid that was only turned and shifted never has its fit refused unless the landmarks were too few or too straight to begin with, or a position is too large. `refit` may still refuse that fit because the grid has moved.

**With a tolerance**
- Unless it's told `any_miss`, no method stores a new fit that rests on fewer than four landmarks, misses one of those by more than the tolerance, or makes a length in any direction more than 2% longer or shorter. A miss is measured from the prediction, which is rounded to the nanometer.
- Sightings that are refused as a mirror image with no tolerance are never accepted under one, and four or more get that same refusal.
- Other sightings of different landmarks are accepted just when their fit meets the tolerance, or there's a sole suspect whose predicted position isn't too large, and in either case the fit to those kept changes no length by more than 2%. Each refusal has its own reason, of which the 2% comes last, and several suspects are all named, in the order given.
- A landmark is left out only if the whole set doesn't meet the tolerance and it's the sole suspect, and the `Fit` then names it. The transform and the stored sightings are as if it hadn't been given. Printing its name is only tested.
- If one sighting is off by more than the tolerance, and the other four or more are exact and have an acceptable fit, no good landmark is left out. That doesn't say that the wrong one is noticed.
- Only `set_tolerance` changes the tolerance, and it changes nothing else.

**Fitting and finding**
- No affine transform with rational coefficients has a smaller sum of squared misses than an accepted fit, over the landmarks that were kept.
- An accepted fit lists every landmark that it was given, even one that's left out, with where it was seen and where the transform puts it, to the nearest nanometer. The distance between those is only tested.
- `locate` and `locate_each` give a mark from the current load as it was noted. They take an earlier one back to the first load by the inverse of its own load's fit, and then forward by the latest fit, and round only the answer, to the nanometer. They fail only for an unknown name or too large a position.
- `Transform.inverse` exactly undoes any transform that can be undone, which every accepted one can. That's before `apply` rounds a position.
- If the grid moved by affine maps and everything was measured exactly, a mark is found where it really is, to the nearest nanometer, even if it was noted after a reload. That assumes that each move has a reload, made before anything more was noted and not taken back. Nothing is proved about how far noisy measurements can put a mark from its place.
- A prediction depends on no reload but the latest and the one in which the spot was noted.

**Panics**
- The library never panics, on any file or any value of its types, unless memory runs out. But your own call panics if it passes a blank name or square, or a tolerance that isn't above 0, so check those first with `Label.of` and `Tolerance.of`.

**The command's file**
- The command writes only by creating a new file or by updating one.
- An update keeps every mark that was read, unchanged. Only `undo` drops a load: the latest, and never one that has a spot.
- Unless you say `--unmoved`, a load that has a spot only gets new sightings that pass the check for a move.
- Under a tolerance, unless you say `--any-miss`, a new fit meets it and changes no length by more than 2%.
- That covers the registry that the command sets out to save. Getting it into the file is only tested.

## What's only tested
- The printed distance of a miss, the rotation and the scales, which are worked out in floats.
- That the formula for a flattened fit means 20 to 1.
- That malformed JSON is refused, and the wording of each refusal.
- The rest of the command: reading its operands, which method it calls, what it prints, the line after a refused or mistyped reload, its exit codes and that it doesn't panic.
- That a refusal leaves the file alone, that `reload` and then `undo` restore it, and that crashes and simultaneous runs lose nothing.
- A script compares the command with a separate solver, on noisy reloads, refits and undos of up to 52,000 marks, and on mistaken reloads under a tolerance. It also checks that one of 200 landmarks takes under a second.
