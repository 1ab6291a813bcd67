# revisit

revisit remembers spots on a microscope specimen, and finds them again after the specimen has been taken out and put back. It's a small command, and a library that does the work.

In electron microscopy, the specimen sits on a *grid*, which is a tiny mesh disk that a movable stage carries. Each stay of the grid in the microscope is a *load*, and the first is load 1. When the grid is reloaded, it sits shifted and rotated, so the stage positions that you noted are no longer right.

You note two kinds of *mark*. A *spot* is a place that you want to come back to. A *landmark* is a feature that's easy to recognize, such as a tear or a speck of dust. After a reload, you find a few landmarks and say where they are now, and each of those positions is a *sighting*. From them, revisit works out a *fit*, which is the least-squares affine transform (a linear map plus a shift) from the first load to this one. It uses the fit to predict where every mark is now.

## Note, reload, locate
To build the command, run `stet release -o out/revisit`, and put out/ on your PATH.

Each grid has one JSON file. Create it, and note three or more landmarks, as far apart as you can, and your spots. Each mark has a name, a grid square, and the stage's x and y in micrometers, with up to three decimal places.

    $ revisit grid.json new
    $ revisit grid.json landmark tear A1 0 0
    landmark noted in load 1
    $ revisit grid.json landmark dust A9 800 0
    landmark noted in load 1
    $ revisit grid.json landmark crack J1 0 800
    landmark noted in load 1
    $ revisit grid.json landmark fold J9 800 800
    landmark noted in load 1
    $ revisit grid.json spot cell D3 250 310.5
    spot noted in load 1

Each time the grid goes back in, run `reload` with sightings of any three or more landmarks, before you note anything else.

    $ revisit grid.json reload tear=40,-15 dust=40,785 crack=-760,-15 fold=-758,785
    load 2: rotated 89.96 degrees, scaled by 0.9985 to 1.0003
    landmark   miss
    tear      0.500
    dust      0.500
    crack     0.500
    fold      0.500

A landmark's *miss* is the distance, in micrometers, between its sighting and where the fit puts it. The two *scales* are the least and the most by which the fit multiplies a length. A large miss, or a scale far from 1, suggests a mistaken sighting. Now ask where the spot is, and drive the stage there.

    $ revisit grid.json locate cell
    name  kind  square         x        y
    cell  spot  D3      -270.299  235.000

With no names, `locate` predicts every mark, and `list` prints them all as they were noted. You can note more spots in any load, but landmarks only in load 1. A mark can't be changed or removed, so leave a mistyped landmark out of your sightings.

## When a reload is refused
A refusal gives its reason, and stores nothing.

    $ revisit grid.json reload tear=40,-15 dust=40,785 crack=840,-15
    revisit: refused: the landmarks imply a mirror image: did the grid go in upside down?
    revisit: still in load 2: note nothing until a reload is accepted

A fit is refused for the first of these reasons that applies:
- A name isn't a landmark's, or is given twice.
- There are fewer than three landmarks.
- They're *too straight*, in either their original or their new positions. That means that their standard deviation along their best line is at least 20 times that across it.
- The fit would *flatten* the grid, by squashing it 20 to 1 or more. Swapping two landmarks can cause that.
- The fit is a mirror image, which suggests that the grid went in upside down.

A fit isn't refused because its landmarks are bunched together. Nor is it refused for large misses or a scale far from 1, unless you set a *tolerance*, which is the largest miss that you'll accept (see below).

After a refused reload, note nothing until one is accepted. The same warning follows when `revisit FILE reload` exits with 2 for a bad operand, option or file, which stores nothing either. A mark that you note anyway counts in the old load, which spoils its own prediction or, if it's a landmark, all of them.

The command exits with 1 for a refusal, with 2 for a bad command line or file, and with 3 if the work was done but its output was lost. A closed pipe ends it with 141.

## Correcting a mistake
### refit
`refit` takes sightings as `reload` does, and replaces those of the current load. Use it to correct a position, or to use more landmarks, while the grid is still in. It's refused in load 1, which has no sightings.

    $ revisit grid.json refit tear=40,-15 dust=40,785 crack=-760,-15 fold=-760,785
    load 2: rotated 90.00 degrees, scaled by 1.0000 to 1.0000
    landmark   miss
    tear      0.000
    dust      0.000
    crack     0.000
    fold      0.000

Once a spot has been noted in this load, a refit has to pass a *check for a move*. At least two of its landmarks must be at most 5 µm, in a straight line, from the sightings that it would replace. Otherwise it's refused, as "the grid seems to have moved", though any other refusal comes first. `refit --unmoved` skips just this check, for when most of those sightings were mistyped.

It has these limits:
- The sightings that a refit replaces can't be brought back. `undo` drops the whole load, and prints only its latest sightings.
- A move of 5 µm or less isn't noticed, and several can add up, since each refit is compared only with the sightings that it replaces. The move is measured at the landmarks, so a slight turn about two that are close together isn't noticed either, though it moves a distant spot by more. Such a refit misplaces the spots noted in this load, as `--unmoved` does after any move.
- Only the current load can be refitted. So a mistyped sighting is permanent once a later load has a spot, since `undo` can't get back to it, and the spots noted in its load stay misplaced.

### undo
`undo` takes back the latest reload, even if it was refitted. Every command then works in the load before, with the fit that it had, and the tolerance stays as you last set it. Run it again to take back the reload before that.

    $ revisit grid.json undo
    back in load 1
    Dropped: tear=40.000,-15.000 dust=40.000,785.000 crack=-760.000,-15.000 fold=-760.000,785.000
    If the grid has moved since load 1, note nothing until a reload is accepted.

- A refused reload doesn't count, so an `undo` after one takes back the last that was accepted.
- The dropped sightings are kept nowhere else. To put that load back, give them straight to `reload --any-miss`. Names aren't quoted, so quote any that your shell would split, and put `--` before the sightings if one starts with a dash. A control character in a name is shown as U+FFFD, so type that name as you noted it.
- `undo` is refused in load 1. It's also refused once a spot has been noted in the current load, since that spot couldn't be found without the load's sightings. If that reload was a mistake, then before the grid moves, run `refit --unmoved` with where the landmarks really are.

## Catching a wrong sighting with a tolerance
`tolerance D` sets the largest miss that you'll accept on this grid, above 0, and keeps it in the file. `tolerance off` removes it, and `tolerance` alone prints it. A grid starts with none, and changing it doesn't affect the fits that are stored.

With enough landmarks, a tolerance also finds the one that's wrong. This new grid has six, and fold is sighted 85 µm from where it really is.

    $ revisit six.json new
    $ revisit six.json landmark tear A1 0 0
    landmark noted in load 1
    $ revisit six.json landmark dust A9 800 0
    landmark noted in load 1
    $ revisit six.json landmark crack J1 0 800
    landmark noted in load 1
    $ revisit six.json landmark fold J9 800 800
    landmark noted in load 1
    $ revisit six.json landmark pit E5 400 400
    landmark noted in load 1
    $ revisit six.json landmark hole M4 300 1100
    landmark noted in load 1
    $ revisit six.json tolerance 5
    tolerance 5.000
    $ revisit six.json reload tear=40,-15 dust=40,785 crack=-760,-15 fold=-675,785 pit=-360,385
    revisit: refused: can't tell which landmark is wrong: tear, fold
    revisit: still in load 1: note nothing until a reload is accepted
    $ revisit six.json reload tear=40,-15 dust=40,785 crack=-760,-15 fold=-675,785 pit=-360,385 hole=-1060,285
    load 2: rotated 90.00 degrees, scaled by 1.0000 to 1.0000
    landmark    miss
    tear       0.000
    dust       0.000
    crack      0.000
    fold      85.000
    pit        0.000
    hole       0.000
    Left out of the fit: fold

Under a tolerance of D, `reload` and `refit` go by these rules, in this order:
1. They need a *close* fit, which rests on at least four landmarks and misses none of them by more than D. The distance is compared before it's rounded, and exactly D is within.
2. Four or more sightings that imply a mirror image are refused as one, even if leaving one out would mend that.
3. If five or more have no close fit for another reason, even because they're too straight or flattened, each is left out in turn. One is a *suspect* if the others have a close fit, and it misses that one by more than D.
4. A sole suspect is left out, and its sighting isn't stored. It's still a landmark, which `locate` predicts and later fits may use. With several suspects or none, the fit is refused.
5. The fit that's left must have both of its scales from 0.98 to 1.02, ends included, before they're rounded. Otherwise it's refused, as "this fit stretches or shrinks the grid by more than 2%". That plays no part in finding suspects.
6. A refit's check for a move comes last, and counts only the landmarks that were kept.

`--any-miss` makes one `reload` or `refit` ignore the tolerance and its 2% limit, as when only three landmarks survive. It skips no other check, and `--unmoved` skips neither of these.

A tolerance has these limits:
- Only one landmark is ever left out.
- An error can still pass, most easily with only four landmarks, so sight six or more if you can. The fit bends to meet a landmark that the others barely check, such as one that's far from them, or the only one off their line. That's only noticed if it changes a scale by more than 2%, and 2% is 20 µm in every millimeter. An error that shears the grid can be twice that.
- A grid or a stage whose scale has really changed by more than 2% since the first load needs `--any-miss`.
- The sole suspect can be a good landmark, as when two others are wrong in ways that agree, or the good ones alone are too straight.
- A sighting that's so far off that it mirrors the whole set isn't left out or named. And an upside-down grid can still pass, if wrong sightings keep the whole set from looking like a mirror image.
- The search for suspects takes about 0.1 s for 200 landmarks, and grows with the square of their number.

## The library
The package in revisit/ uses no files, and its fits use exact arithmetic. Start from [examples/demo.stet](examples/demo.stet), which `stet build examples/demo.stet -o tmp/demo` builds.

A `Registry` holds one grid, and has `add`, `set_tolerance`, `reload`, `refit`, `undo`, `fit` (which stores nothing), `locate`, `locate_each`, `to_json` and `from_json`. They keep the rules above, with `unmoved: true` and `any_miss: true` in place of the two options. A `Fit`'s `left_out` names the landmark that was left out. Among the failures, `Refusal.mirrored` is for a mirror image, `Problem.stretched` is for a scale that's more than 2% from 1, and `Problem.several_suspects` lists the suspects.

Your own call panics if it passes a blank name or square, or a tolerance that isn't above 0, so check those first with `Label.of` and `Tolerance.of`.

## What's proved
`stet prove` proves these rules for every input, assuming the claims of Stet's own libraries, such as its big integers and JSON. All but the last group are about the library. *Exact* sightings have no error at all, even from rounding. A position is *too large* if it's beyond about 9 million kilometers.

**What you noted is kept.**
- No method overwrites or loses a mark, or the sightings of a load that has ended, and one that refuses changes nothing. Only `set_tolerance` changes the tolerance.
- Only `undo` drops a load. It drops just the current one, and is accepted just when that isn't load 1 and has no spot.
- An accepted `reload` can always be undone straight away, and what `undo` drops can always be given straight back with `any_miss`. Either leaves the registry and every prediction as they were.
- Unless `refit` is told `unmoved`, a load that has a spot only gets new sightings that pass the check for a move.
- Every stored reload still has a fit, though it needn't meet the tolerance. `from_json` reads back all that `to_json` wrote.

**Fits are accepted and refused by the rules above.**
- Sightings are accepted just when those rules allow them, and the fit gives none of their landmarks too large a position. Each rule refuses with its own reason, in the order given, and several suspects are all named.
- No accepted fit mirrors the grid, or rests on landmarks that are 20 to 1 or more along a line. Those that are called too straight are at least 19.97 to 1.
- With exact sightings and no tolerance, a mirror image is always refused. A grid that was only turned and shifted always has a fit, unless its landmarks were too few or too straight to begin with, or a position is too large.
- Under a tolerance, unless it's told `any_miss`, no method stores a new fit that isn't close, or that changes any length by more than 2%. A miss is measured from the prediction, which is rounded to the nanometer. What's refused as a mirror image with no tolerance is never accepted under one.
- Only a sole suspect is left out. The `Fit` names it, and the transform and the stored sightings are as if it hadn't been given.
- If one sighting is off by more than the tolerance, and the other four or more are exact and have a fit, no good landmark is left out. That doesn't say that the wrong one is noticed.

**Predictions follow the best fit.**
- No affine transform with rational coefficients has a smaller sum of squared misses than an accepted fit, over the landmarks that were kept. The `Fit` lists every landmark that it was given, with where it was seen and where the fit puts it.
- A mark from the current load is located as it was noted. An earlier one goes back to the first load by the exact inverse of its own load's fit, and then forward by the latest fit, and only the answer is rounded. No other reload affects it, and it fails only for an unknown name or too large a position.
- If the grid moved by affine maps and everything was measured exactly, a mark is found where it really is, to the nearest nanometer. That assumes that each move has a reload, made before anything more was noted and not taken back. Nothing is proved about how far noisy measurements can put a mark from its place.

**The library never panics,** on any file or any value of its types, unless memory runs out.

**The command writes only by creating a new file or by updating one.** The registry that it sets out to save keeps every mark that was read. Only `undo` drops a load, which is the latest and never one that has a spot. Only `--unmoved` gets past the check for a move, and only `--any-miss` gets past a tolerance.

## What's only tested
`stet test --scripts` runs the tests, which are all that check these:
- The printed misses, rotation and scales are right. They're worked out in floats.
- The formula for a flattened fit means 20 to 1.
- Malformed JSON is refused, and each refusal has the right words.
- The command reads its operands, calls the right method, and doesn't panic. Its exit codes and all that it prints are right, including the warnings, the name that's left out and the sightings that `undo` drops.
- The registry gets into the file. A refusal leaves the file alone, `reload` and then `undo` restore it, and crashes and simultaneous runs lose nothing.
- The command agrees with a separate solver, on noisy reloads, refits and undos of up to 52,000 marks, and on mistaken reloads under a tolerance. Finding the wrong one of 200 landmarks takes under a second.
- The examples of the command on this page print what's shown.
